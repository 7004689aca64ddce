// Result files that are slow to read, or that hang.
import file_details
import io
import sim
import tasks
import server/scenarios {
  checkpoint, kill, main_host, send_sigterm, set_disk_fault, start, wait, write_file,
}
import ./configs { any_of, checks, config_of, graceful_app, numbered, with_optional }
import ./steps {
  app_busy, app_failed, elapsed, full_reply, leave_results, ready, replies_during, send,
  signal_with, status, with_ready_host, with_server,
}

with scenarios

const either_dns =
  config_of(checks("dns1 dns2"), checks("cache", penalty: 30), rule: "any(dns1, dns2)")

const slow_is_busy = "degraded weight=95 omitted=0\noptional slow unreadable busy\n"

type Which = dns1 | dns2 | cache
type DiskStep = hangs(Which) | answers_again | reports(Which, is_pass: Bool)

type Onset = at_the_start | at_a_reload | in_service
type Order = quick_first | quick_last | mixed

// Leaves passes behind links to results/mount, so that one fault can hang them all.
fn pass_on_mount(names: Str) {
  for name in names.words() { write_file("results/mount/{name}", "pass\n") }
  main_host().run_function(() => {
    results = io.Folder.open_to_edit("results")
    for name in names.words() {
      file_details.make_symlink_below(results, name, "mount/{name}")
    }
  })
}

// Makes the check's file a link to one of the same name in this folder of results/.
fn link_to(folder: Str, name: Str) {
  main_host().run_function(() => {
    results = io.Folder.open_to_edit("results")
    file_details.make_symlink_below(results, ".next", "{folder}/{name}")
    io.rename("results/.next", "results/{name}")
  })
}

// Rewrites app's pass every half second, and returns the statuses that were given meanwhile.
fn statuses_while_app_passes(seconds: Int) -> List<Text> {
  var given = List<Text>()
  for tenth in 0..seconds * 10 {
    if tenth % 5 == 0 { write_file("results/app", "pass\n") }
    wait(100ms)
    given.push(status())
  }

  given
}

// One file

test "an optional check whose file hangs costs its penalty, and no more" {
  with_server(with_optional, () => {
    leave_results("app cache", "pass")
    wait(20s)
    leave_results("gpu", "pass")
    set_disk_fault(:stalled("results/cache"))
    wait(3s)
    expect full_reply() == "degraded weight=70 omitted=0\noptional cache unreadable busy\n"
    set_disk_fault(:ok)
    wait(600ms)
    expect status() == "ready weight=100"
  })
}

test "a required file that's slow for a moment isn't a relapse, but one that hangs is" {
  with_server(config_of(checks("app"), hold: none, ramp: none), () => {
    leave_results("app", "pass")
    wait(100s)
    set_disk_fault(:stalled("results/app"))
    wait(1500ms)
    expect status() == "ready weight=100"
    set_disk_fault(:ok)
    wait(1s)
    expect status() == "ready weight=100"
    set_disk_fault(:stalled("results"))
    wait(2600ms)
    expect full_reply() == "down weight=0 omitted=0\ncritical app unreadable busy\n"
  })
}

test "a file that hangs counts against its own check, and holds up nothing else" (
  steps: List<DiskStep>,
) {
  with_server(either_dns, () => {
    leave_results("dns1 dns2 cache", "pass")
    var failed = Set<Which>()
    var hung: Which? = none
    for step in steps.first_items(6) {
      match step {
        :hangs(which) => {
          hung = which
          set_disk_fault(:stalled("results/{which.name}"))
        }
        :answers_again => {
          hung = none
          set_disk_fault(:ok)
        }
        :reports(which, is_pass) => {
          leave_results(which.name, if is_pass { "pass" } else { "fail" })
          _ = if is_pass { failed.swap_remove(which) } else { failed.add(which) }
        }
      }

      wait(3s)
      passing = Which.all.filter(which => hung != which and not failed.has(which))
      expect status()
        == if not passing.has(:dns1) and not passing.has(:dns2) {
          "down weight=0"
        } else if passing.has(:cache) {
          "ready weight=100"
        } else {
          "degraded weight=70"
        }
    }

    since = checkpoint()
    send_sigterm()
    expect since.exit_codes() == [0] and checkpoint().at - since.at < 1000
  })
}

test "a pass that was replaced while its read hung doesn't bring the host back" {
  with_ready_host(graceful_app, () => {
    replacement = each("fail", "pass")
    write_file("results/mount/app", "pass")
    write_file("results/other/app", replacement)
    link_to("mount", "app")
    set_disk_fault(:stalled("results/mount"))
    wait(6s)
    expect full_reply() == app_busy
    link_to("other", "app")
    wait(2s)
    since = checkpoint()
    set_disk_fault(:stalled("results/other"))
    wait(600ms)
    expect since.log_lines().is_empty()
    set_disk_fault(:ok)
    if replacement == "pass" {
      wait(700ms)
      expect full_reply() == "waiting weight=0 omitted=0\nrecovery host waiting 2s left\n"
    } else {
      expect replies_during(900ms).filter(reply => reply != app_busy) == [app_failed]
      expect replies_during(6s) == [app_failed] and since.log_lines().is_empty()
    }
  })
}

// A read may end at any time after the round that asked for it, as it does behind many other files.
test "a result counts within 50 ms of its read's end, whenever that is" (
  delay: u8,
  is_required: Bool,
  has_reload: Bool,
) {
  config_text = if is_required {
    config_of(checks("app db"))
  } else {
    config_of(checks("app"), checks("db", penalty: 5))
  }

  with_ready_host(config_text, () => {
    set_disk_fault(:stalled("results/db"))
    write_file("results/db", "fail")
    if has_reload { signal_with(config_text) }
    wait(300ms + Int(delay) * 5ms)
    since = checkpoint()
    set_disk_fault(:ok)
    wait(55ms)  // The simulation adds a little.
    expect since.log_lines().any(line => line.ends_with("db failed"))
  })
}

// Many files

test "eight optional files that hang cost their penalties, and never take the host out" {
  names = numbered("o", 8)
  with_server(config_of(checks("app", max_age: "2s"), checks(names, penalty: 5)), () => {
    pass_on_mount(names)
    expect statuses_while_app_passes(1).last() == "ready weight=100"
    set_disk_fault(:stalled("results/mount"))
    expect not statuses_while_app_passes(4).any(given => given.ends_with("weight=0"))
    expect full_reply()
      == "degraded weight=60 omitted=0\n"
        + names.words().map(name => "optional {name} unreadable busy\n").join("")
  })
}

test "a thousand optional files that hang at once never take the host out" {
  set_time_limit(120s)
  names = numbered("o", 1000)
  with_server(config_of(checks("app", max_age: "1s"), checks(names, penalty: 5)), () => {
    pass_on_mount(names)
    wait(2s)  // This gets them read, so that each is a reason only once its own read has hung.
    set_disk_fault(:stalled("results/mount"))
    leave_results("app", "pass\n")
    given = statuses_while_app_passes(4)
    expect not given.any(each => each.ends_with("weight=0"))
    expect send("probe") == "degraded weight=1 omitted=1000\n"
  })
}

test "a required result counts within half a second, however many optional files hang" {
  set_time_limit(120s)
  names = numbered("o", each(5, 70, 1200))
  with_server(config_of(checks("app"), checks(names, penalty: 5)), () => {
    pass_on_mount(names)
    set_disk_fault(:stalled("results/mount"))
    for is_pass in [true, false, true, false, true, false, true] {
      write_file("results/app", if is_pass { "pass" } else { "fail" })
      wait(500ms)
      expect (status() != "down weight=0") == is_pass
    }
  })
}

test "required files that hang hold up no other, so one pass still meets `any`" {
  names = numbered("r", each(5, 70))
  config_text = config_of(checks("{names} app", max_age: "2s"), rule: any_of("{names} app"))
  with_server(config_text, () => {
    pass_on_mount(names)
    leave_results("app", "pass\n")
    set_disk_fault(:stalled("results/mount"))
    expect statuses_while_app_passes(4).all(given => given == "ready weight=100")
  })
}

// Here app and db have just the half second of room that README.md asks for.
test "files that hang never make a quick one busy or stale, whenever they begin, in any order" {
  set_time_limit(120s)
  sim.set_max_delay(0ms)  // Otherwise each read takes 2 ms, as on no local disk.
  (onset, order) = (each(Onset.all), each(Order.all))
  hung = numbered("r", 1000)
  others = numbered("q", 100)
  names = match order {
    :quick_first => "db {others} {hung}"
    :quick_last => "{hung} {others} db"
    :mixed => "{hung} {others}".words().list().sorted_by(name => name[1..]).join(" ") + " db"
  }

  required = "app {names}".words()
    .list()
    .flat_map(name => checks(name, max_age: if name is "app" | "db" { "1s" } else { "1h" }))
  config_text = config_of(required, rule: "all(app, {any_of(names)})")
  with_server(
    if onset is :at_a_reload { config_of(checks("app", max_age: "1s")) } else { config_text },
    () => {
      pass_on_mount(hung)
      leave_results("{others} app db", "pass")
      if onset is :at_the_start { kill() }
      since = checkpoint()
      set_disk_fault(:stalled("results/mount"))
      _ = tasks.all(
        () => match onset {
          :at_the_start => start([])
          :at_a_reload => signal_with(config_text)
          :in_service => {}
        },
        () => for _ in 0..8 {
          for name in ["app", "db"] { write_file("results/{name}", "pass") }
          wait(500ms)
        },
      )

      expect not since.log_lines().any(line => line.starts_with("the host is down"))
      expect send("probe") == "ready weight=100 omitted=1000\n"
    },
  )
}

// Here each read takes 2 ms, so a round outlasts the room that app and cache have.
test "a result that's about to expire is renewed in time, however long a round takes" {
  set_time_limit(120s)
  (required, optional) = (numbered("q", 800), numbered("o", 800))
  config_text = config_of(
    checks(required) + checks("app", max_age: "1500ms"),
    checks(optional, penalty: 5) + checks("cache", max_age: "1500ms", penalty: 5),
  )
  with_server(config_text, () => {
    leave_results("{required} {optional}", "pass")
    var since = checkpoint()
    for turn in 0..16 {
      if turn == 6 { since = checkpoint() }
      for name in ["app", "cache"] { write_file("results/{name}", "pass") }
      wait(980ms)
    }

    expect since.log_lines().is_empty() and status() == "ready weight=100"
  })
}

// Files that a reload adds

test "a new check whose file hangs is busy within three seconds, and the old config applies until then" {
  with_server(config_of(checks("app")), () => {
    leave_results("app slow", "pass")
    set_disk_fault(:stalled("results/slow"))
    signal_with(config_of(checks("app"), checks("slow", penalty: 5)))
    expect replies_during(3s) == [ready, slow_is_busy]
  })
}

test "adding a passing check costs nothing, even if its file is slow or is being rewritten" {
  with_server(config_of(checks("app")), () => {
    is_slow = each(true, false)
    leave_results("app db", "pass")
    if is_slow { set_disk_fault(:stalled("results/db")) } else { leave_results("db", "") }
    signal_with(config_of(checks("app db"), checks("cache", penalty: 5), hold: "1h"))
    expect replies_during(1.8s) == [ready]
    set_disk_fault(:ok)
    write_file("results/db", "pass")
    expect replies_during(1s).filter(reply => reply != ready)
      == ["degraded weight=95 omitted=0\noptional cache missing\n"]
  })
}

test "signals that keep coming don't put off a config whose new file hangs" {
  with_server(config_of(checks("app")), () => {
    leave_results("app slow", "pass")
    set_disk_fault(:stalled("results/slow"))
    for _ in 0..15 {
      signal_with(config_of(checks("app"), checks("slow", penalty: 5)))
      wait(200ms)
    }

    expect full_reply() == slow_is_busy
  })
}

test "a thousand new optional files that hang delay neither the reload nor a required result" {
  set_time_limit(120s)
  names = numbered("o", 1000)
  with_server(config_of(checks("app", max_age: "1s")), () => {
    pass_on_mount(names)
    set_disk_fault(:stalled("results/mount"))
    leave_results("app", "pass\n")
    signal_with(config_of(checks("app", max_age: "1s"), checks(names, penalty: 5)))
    expect not statuses_while_app_passes(3).any(given => given.ends_with("weight=0"))
    expect send("probe") == "degraded weight=1 omitted=1000\n"
  })
}

test "a reload that adds many hung files waits to read the one behind them" {
  set_time_limit(120s)
  count = each(1500, 2000)
  hung = numbered("r", count)
  with_ready_host(config_of(checks("app")), () => {
    (contents, due) = each(
      ("pass", "ready weight=100 omitted={count}\n"),
      ("fail", "down weight=0 omitted={count + 1}\n"),
    )
    write_file("results/db", contents)
    pass_on_mount(hung)
    set_disk_fault(:stalled("results/mount"))
    since = checkpoint()
    rule = "all(app, {any_of("{hung} db")})"
    signal_with(config_of(checks("app {hung} db"), rule: rule, hold: "30s"))
    var given = send("probe")
    while given == ready {
      expect elapsed(since) < 10s
      given = send("probe")
    }

    expect given == due
  })
}
