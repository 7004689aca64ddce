// A required check's grace.
import tasks
import server/scenarios { checkpoint, main_host, move_clock, remove_file, wait, write_file }
import ../main
import ./configs { checks, config_of, graceful_app }
import ./steps {
  Damage, app_failed, arguments, damage_file, full_reply, leave_results, ready, reload_with,
  replies_during, reply_to, send, signal_with, wait_until, with_ready_host, with_server,
}

with scenarios

const app_tolerated = "ready weight=100 omitted=0\ntolerated app failed\n"

// Beginning and ending

test "failures that are shorter than the grace cost no traffic" {
  with_ready_host(graceful_app, () => {
    timed_out = "ready weight=100 omitted=0\ntolerated app failed timed out\n"
    (_, given) = tasks.all(
      () => {
        expect reply_to("fail timed out") == timed_out
        expect send("probe".pad_end(40)) == "ready weight=100 omitted=1\n"
        expect reply_to("pass") == ready
        write_file("results/app", "fail")
        wait(2.5s)
        expect reply_to("pass") == ready
      },
      () => replies_during(6s, "watcher"),
    )
    expect given.filter(reply => reply != ready) == [timed_out, app_tolerated]
  })
}

test "another problem doesn't extend a grace, and its end is a relapse" {
  with_ready_host(graceful_app, () => {
    began = checkpoint()
    leave_results("app", "fail")
    wait_until(began, 2s)
    remove_file("results/app")
    wait_until(began, 2.5s)
    expect full_reply() == "ready weight=100 omitted=0\ntolerated app missing\n"
    wait_until(began, 4s)
    expect full_reply() == "down weight=0 omitted=0\ncritical app missing\n"
    write_file("results/app", "pass")
    wait(500ms)
    expect full_reply() == "waiting weight=0 omitted=0\nrecovery host waiting 2s left\n"
  })
}

test "a check that's failing at the start gets no grace" {
  files: [(Str, [u8])] = [("config.json", graceful_app), ("results/app", "fail")]
  scenarios.run(main.main, settings: arguments, files: files, () => {
    expect full_reply() == app_failed
  })
}

test "a check in its grace is tolerated even if the host is down" {
  with_ready_host(config_of(checks("app", grace: "3s") + checks("db"), hold: "2s"), () => {
    leave_results("app db", "fail")
    wait(700ms)
    expect full_reply() == "down weight=0 omitted=0\ncritical db failed\ntolerated app failed\n"
    wait(3s)
    expect full_reply() == "{app_failed}critical db failed\n"
  })
}

test "a ramp goes on through a grace" {
  with_server(config_of(checks("app", grace: "3s"), hold: "2s", ramp: "100s"), () => {
    leave_results("app", "pass")
    wait(2s)
    began = checkpoint()
    wait(10s)
    write_file("results/app", "fail")
    wait(2s)
    leave_results("app", "pass")
    wait_until(began, 20.5s)
    expect full_reply() == "ramping weight=21 omitted=0\nrecovery host ramping 80s left\n"
  })
}

test "a grace covers every problem but a result that's too old or isn't alone" {
  damage = each(Damage.all)
  with_ready_host(config_of(checks("app", grace: "5s")), () => {
    damage_file("results/app", damage)
    wait(3s)
    down = "down weight=0 omitted=0\ncritical app {damage.problem}"
    if damage is :appended | :backdated {
      expect full_reply().starts_with(down)
    } else {
      expect full_reply() == "ready weight=100 omitted=0\ntolerated app {damage.problem}\n"
    }

    wait(5s)
    expect full_reply().starts_with(down)
  })
}

test "a dead check stops counting at its max_age, whatever its grace" {
  with_ready_host(config_of(checks("app", max_age: "10s", grace: "1m")), () => {
    wait(7s)
    expect replies_during(1.5s) == [ready, "down weight=0 omitted=0\ncritical app stale 11s old\n"]
    expect reply_to("fail") == app_failed
  })
}

// Suspends and pauses

test "a grace that ran out in a suspend doesn't count, even for the first probe after it" {
  with_ready_host(graceful_app, () => {
    expect reply_to("fail") == app_tolerated
    move_clock(1m)
    expect full_reply() == app_failed
  })
}

test "a pause uses up a grace" {
  with_ready_host(graceful_app, () => {
    expect reply_to("fail") == app_tolerated
    main_host().pause(2.5s)
    wait(2.5s)
    expect full_reply() == app_failed
  })
}

// Reloads

test "a grace keeps its end through a reload, and the new one is for the next problem" {
  with_ready_host(graceful_app, () => {
    (grace, due) = each(("1m", app_tolerated), ("0s", app_failed))
    began = checkpoint()
    _ = reply_to("fail")
    reload_with(config_of(checks("app", grace: grace), hold: "2s"))
    wait_until(began, 2.5s)
    expect full_reply() == app_tolerated
    wait_until(began, 4s)
    expect full_reply() == app_failed
    leave_results("app", "pass")
    wait(2s)
    expect full_reply() == ready
    write_file("results/app", "fail")
    wait(10s)
    expect full_reply() == due
  })
}

test "a grace that ended as its result got too old stays ended, though a reload raises max_age" {
  with_server(config_of(checks("app", max_age: "2s", grace: "1m")), () => {
    leave_results("app", "pass")
    failed = checkpoint()
    expect reply_to("fail") == app_tolerated
    wait_until(failed, 2.5s)
    expect full_reply() == "down weight=0 omitted=0\ncritical app stale 3s old\n"
    reload_with(config_of(checks("app", grace: "1m")))
    expect full_reply() == app_failed
  })
}

test "a check that stops being required loses its grace, and doesn't get it back" {
  both = config_of(checks("app", grace: "3s") + checks("db"), hold: "2s")
  with_ready_host(both, () => {
    _ = reply_to("fail")
    reload_with(config_of(checks("db"), checks("app", penalty: 20), hold: "2s"))
    expect full_reply() == "degraded weight=80 omitted=0\noptional app failed\n"
    reload_with(both)
    expect full_reply() == app_failed
  })
}

test "a pass that was read before a reload added its check earns no grace" {
  with_ready_host(config_of(checks("db")), () => {
    leave_results("slow", "")
    signal_with(config_of(checks("app", grace: "1m") + checks("db"), checks("slow", penalty: 0)))
    wait(1s)
    expect reply_to("fail") == ready
    wait(1s)
    expect full_reply() == "{app_failed}optional slow empty\n"
  })
}
