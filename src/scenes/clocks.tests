// Changes of the wall clock, suspends of the machine, and pauses of the responder.
import server/scenarios {
  checkpoint, kill, main_host, move_clock, set_disk_fault, start, wait, write_file,
}
import ./configs { checks, config_of }
import ./steps {
  app_busy, full_reply, leave_results, ready, replies_during, signal_with, status, with_ready_host,
  with_server, write_pass_dated,
}

with scenarios

// Each thing that the responder waits 2 s for.
type Wait = next_read | read_at_start | new_slow_file | new_empty_file

// The wall clock and suspends

test "setting the clock back doesn't keep a dead check passing" {
  with_server(() => {
    leave_results("app disk", "pass\n")
    wait(8s)
    move_clock(-8s)
    expect status() == "ready weight=100"
    wait(2s)
    expect status() == "down weight=0"
  })
}

test "a pass may be dated a little ahead, but not by seconds" {
  with_ready_host(config_of(checks("app")), () => {
    write_pass_dated("results/app", 500ms)
    expect replies_during(1s) == [ready]
    write_pass_dated("results/app", 3s)
    wait(500ms)
    expect full_reply() == "down weight=0 omitted=0\ncritical app future\n"
  })
}

// To the responder, a suspend looks like the wall clock jumping while the steady one stands still.
test "a pass that expired during a suspend doesn't count, even for the first probe after it" {
  with_server(() => {
    leave_results("app disk", "pass\n")
    wait(each(0ms, 80ms, 160ms))
    move_clock(1m)
    expect status() == "down weight=0"
  })
}

test "a pass expires during a suspend, even if the clock was set back before it" {
  with_server(() => {
    leave_results("app disk", "pass\n")
    move_clock(-1h)
    wait(1s)
    move_clock(30m)
    expect status() == "down weight=0"
  })
}

// Pauses

test "time that the responder didn't watch isn't counted as healthy" {
  with_server(config_of(checks("app", max_age: "10s"), hold: none, ramp: none), () => {
    leave_results("app", "pass")
    main_host().pause(120s)
    wait(119s)
    leave_results("app", "pass")
    wait(2s)
    expect status() == "waiting weight=0"
  })
}

test "a pause in the middle of a read doesn't make a good file busy, but still ages its result" {
  max_age = each("1h", "2s")
  with_server(config_of(checks("app", max_age: max_age)), () => {
    leave_results("app", "pass")
    since = checkpoint()
    set_disk_fault(:stalled("results/app"))
    wait(300ms)
    main_host().pause(2.5s)
    wait(2.51s)
    set_disk_fault(:ok)
    if max_age == "2s" {
      expect full_reply().starts_with("down weight=0 omitted=0\ncritical app stale")
    } else {
      expect replies_during(1s) == [ready] and since.log_lines().is_empty()
    }
  })
}

test "a file that really hangs is busy, in spite of a pause" {
  with_ready_host(config_of(checks("app")), () => {
    set_disk_fault(:stalled("results/app"))
    wait(500ms)
    main_host().pause(2.5s)
    wait(2.5s + 3s)
    expect full_reply() == app_busy
  })
}

test "no pause counts toward a wait for a file, and all the time between pauses does" (
  what: Wait,
  pauses: List<(u8, u8)>,
  is_in_time: Bool,
) {
  with_ready_host(
    config_of(checks(if what is :next_read | :read_at_start { "app db" } else { "app" })),
    () => {
      if what is :read_at_start { kill() }
      since = checkpoint()
      if what is :new_empty_file {
        write_file("results/db", "")
      } else {
        set_disk_fault(:stalled("results/db"))
      }

      match what {
        :next_read => {}
        :read_at_start => start([])
        :new_slow_file | :new_empty_file => signal_with(config_of(checks("app db"), hold: "1h"))
      }

      var running = 1.5s
      for (before, length) in pauses.first_items(5) {
        wait(before * 1ms)
        running -= before * 1ms
        pause = 100ms + Int(length) * 200ms
        main_host().pause(pause)
        wait(pause)
      }

      wait(running)
      if is_in_time {
        set_disk_fault(:ok)
        write_file("results/db", "pass")
        expect replies_during(1s) == [ready]
        expect not since.log_lines().any(line => line.starts_with("the host is down"))
      } else {
        wait(1.5s)
        problem = if what is :new_empty_file { "empty" } else { "unreadable busy" }
        expect full_reply() == "down weight=0 omitted=0\ncritical db {problem}\n"
      }
    },
  )
}

test "a pause that outlasts the library's 30 s limit on a read costs nothing, whenever it comes" {
  with_ready_host(config_of(checks("app")), () => {
    since = checkpoint()
    wait(each(0..130) * 2ms)
    for _ in 0..2 {
      main_host().pause(31s)
      wait(31s + 1ms)
    }

    expect replies_during(500ms) == [ready] and since.log_lines().is_empty()
  })
}
