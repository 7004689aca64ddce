// These tests run the real main on a simulated network, disk and clock.
import tasks
import server/scenarios {
  checkpoint, main_host, move_clock, remove_file, run_command, send_sigterm, set_disk_fault, wait,
  write_file,
}
import ./scenes/configs { checks, config_of, graceful_app, sample_config }
import ./scenes/steps {
  Damage, app_failed, arguments, damage_file, full_reply, leave_results, ready, reload_with,
  replies_during, reply_to, send, signal_with, wait_until, with_ready_host, with_server,
}

with scenarios

test "SIGTERM stops it promptly" {
  with_server(() => {
    since = checkpoint()
    send_sigterm()
    expect since.exit_codes() == [0] and checkpoint().at - since.at < 1000
  })
}

test "a bad config stops it from starting" {
  scenarios.run(main, autostart: false, files: [("config.json", `{"required": []}`)], () => {
    ended = run_command(arguments.join(" "))
    expect ended.exit_code == 2 and ended.stderr.contains("at least one check")
  })
}

test "--check accepts a good config, and uses neither the port nor the results" {
  with_server(sample_config.utf8_lossy(), () => {
    leave_results("app", "pass")
    set_disk_fault(:stalled("results"), optional: true)
    others = each("", "--listen 127.0.0.1:8090", "--results results")
    expect run_command("--check --config config.json {others}")
      == scenarios.CommandResult { stdout: "ok\n" }
  })
}

test "--check refuses a bad config just as a start does" {
  scenarios.run(main, autostart: false, () => {
    (contents, complaint): (Str?, Str) = each(
      (`{"required":[]}`, "at least one check has to be required"),
      (`{`, "must be JSON"),
      (none, "no such file"),
    )
    if contents is some(text) { write_file("config.json", text) }
    checked = run_command("--check --config config.json")
    expect checked.exit_code == 2 and checked.stdout == "" and checked.stderr.contains(complaint)
    expect checked == run_command(arguments.join(" "))
  })
}

test "a start still needs --listen and --results" {
  scenarios.run(main, autostart: false, files: [("config.json", sample_config)], () => {
    (given, left_out) =
      each(("--results results", "--listen"), ("--listen 127.0.0.1:8090", "--results"))
    ended = run_command("--config config.json {given}")
    expect ended.exit_code == 2 and ended.stderr.contains("{left_out} is needed")
  })
}

const app_tolerated = "ready weight=100 omitted=0\ntolerated app failed\n"

test "failures that are shorter than the grace cost no traffic" {
  with_ready_host(graceful_app, () => {
    timed_out = "ready weight=100 omitted=0\ntolerated app failed timed out\n"
    (_, given) = tasks.all(
      () => {
        expect reply_to("fail timed out") == timed_out
        expect send("probe".pad_end(40)) == "ready weight=100 omitted=1\n"
        expect reply_to("pass") == ready
        write_file("results/app", "fail")
        wait(2.5s)
        expect reply_to("pass") == ready
      },
      () => replies_during(6s, "watcher"),
    )
    expect given.filter(reply => reply != ready) == [timed_out, app_tolerated]
  })
}

test "another problem doesn't extend a grace, and its end is a relapse" {
  with_ready_host(graceful_app, () => {
    began = checkpoint()
    leave_results("app", "fail")
    wait_until(began, 2s)
    remove_file("results/app")
    wait_until(began, 2.5s)
    expect full_reply() == "ready weight=100 omitted=0\ntolerated app missing\n"
    wait_until(began, 4s)
    expect full_reply() == "down weight=0 omitted=0\ncritical app missing\n"
    write_file("results/app", "pass")
    wait(500ms)
    expect full_reply() == "waiting weight=0 omitted=0\nrecovery host waiting 2s left\n"
  })
}

test "a check that's failing at the start gets no grace" {
  files: [(Str, [u8])] = [("config.json", graceful_app), ("results/app", "fail")]
  scenarios.run(main, settings: arguments, files: files, () => {
    expect full_reply() == app_failed
  })
}

test "a check in its grace is tolerated even if the host is down" {
  with_ready_host(config_of(checks("app", grace: "3s") + checks("db"), hold: "2s"), () => {
    leave_results("app db", "fail")
    wait(700ms)
    expect full_reply() == "down weight=0 omitted=0\ncritical db failed\ntolerated app failed\n"
    wait(3s)
    expect full_reply() == "{app_failed}critical db failed\n"
  })
}

test "a ramp goes on through a grace" {
  with_server(config_of(checks("app", grace: "3s"), hold: "2s", ramp: "100s"), () => {
    leave_results("app", "pass")
    wait(2s)
    began = checkpoint()
    wait(10s)
    write_file("results/app", "fail")
    wait(2s)
    leave_results("app", "pass")
    wait_until(began, 20.5s)
    expect full_reply() == "ramping weight=21 omitted=0\nrecovery host ramping 80s left\n"
  })
}

test "a grace keeps its end through a reload, and the new one is for the next problem" {
  with_ready_host(graceful_app, () => {
    (grace, due) = each(("1m", app_tolerated), ("0s", app_failed))
    began = checkpoint()
    _ = reply_to("fail")
    reload_with(config_of(checks("app", grace: grace), hold: "2s"))
    wait_until(began, 2.5s)
    expect full_reply() == app_tolerated
    wait_until(began, 4s)
    expect full_reply() == app_failed
    leave_results("app", "pass")
    wait(2s)
    expect full_reply() == ready
    write_file("results/app", "fail")
    wait(10s)
    expect full_reply() == due
  })
}

test "a check that stops being required loses its grace, and doesn't get it back" {
  both = config_of(checks("app", grace: "3s") + checks("db"), hold: "2s")
  with_ready_host(both, () => {
    _ = reply_to("fail")
    reload_with(config_of(checks("db"), checks("app", penalty: 20), hold: "2s"))
    expect full_reply() == "degraded weight=80 omitted=0\noptional app failed\n"
    reload_with(both)
    expect full_reply() == app_failed
  })
}

test "a pass that was read before a reload added its check earns no grace" {
  with_ready_host(config_of(checks("db")), () => {
    leave_results("slow", "")
    signal_with(config_of(checks("app", grace: "1m") + checks("db"), checks("slow", penalty: 0)))
    wait(1s)
    expect reply_to("fail") == ready
    wait(1s)
    expect full_reply() == "{app_failed}optional slow empty\n"
  })
}

test "a grace covers every problem but a result that's too old or isn't alone" {
  damage = each(Damage.all)
  with_ready_host(config_of(checks("app", grace: "5s")), () => {
    damage_file("results/app", damage)
    wait(3s)
    down = "down weight=0 omitted=0\ncritical app {damage.problem}"
    if damage is :appended | :backdated {
      expect full_reply().starts_with(down)
    } else {
      expect full_reply() == "ready weight=100 omitted=0\ntolerated app {damage.problem}\n"
    }

    wait(5s)
    expect full_reply().starts_with(down)
  })
}

test "a dead check stops counting at its max_age, whatever its grace" {
  with_ready_host(config_of(checks("app", max_age: "10s", grace: "1m")), () => {
    wait(7s)
    expect replies_during(1.5s) == [ready, "down weight=0 omitted=0\ncritical app stale 11s old\n"]
    expect reply_to("fail") == app_failed
  })
}

test "a grace that ran out in a suspend doesn't count, even for the first probe after it" {
  with_ready_host(graceful_app, () => {
    expect reply_to("fail") == app_tolerated
    move_clock(1m)
    expect full_reply() == app_failed
  })
}

test "--check accepts a grace only if it's a length of time, on a required check" {
  scenarios.run(main, autostart: false, () => {
    write_file("config.json", config_of(checks("app", grace: "0s")))
    expect run_command("--check --config config.json") == scenarios.CommandResult { stdout: "ok\n" }
    misplaced = "the name at column 85 isn't allowed here"  // That name is "grace".
    for (bad, complaint) in [
      (config_of(checks("app", grace: "-1s")), "grace must be a length of time"),
      (config_of(checks("app", grace: "soon")), "grace must be a length of time"),
      (config_of(checks("db"), checks("app", grace: "0s", penalty: 5)), misplaced),
      (config_of(checks("db"), checks("app", grace: "3s", penalty: 5)), misplaced),
    ] {
      write_file("config.json", bad)
      checked = run_command("--check --config config.json")
      expect checked.exit_code == 2 and checked.stdout == "" and checked.stderr.contains(complaint)
    }
  })
}

test "a pause uses up a grace" {
  with_ready_host(graceful_app, () => {
    expect reply_to("fail") == app_tolerated
    main_host().pause(2.5s)
    wait(2.5s)
    expect full_reply() == app_failed
  })
}
