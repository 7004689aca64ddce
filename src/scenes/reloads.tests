// Changing the config by SIGHUP. slow_files.tests has the reloads that wait for a result file.
import tasks
import server/scenarios {
  checkpoint, reload_config, run_command, send_sigterm, set_disk_fault, start, wait, write_file,
}
import ../main
import ./configs { checks, config_of }
import ./steps {
  app_malformed, arguments, full_reply, leave_results, ready, reload_with, replies_during, reply_to,
  send, signal_with, status, wait_until, with_server, write_pass_dated,
}

with scenarios

const ready_but_rejected = "ready weight=100 omitted=0\nconfig host rejected\n"

// Only app and db have passes, so the host meets each rule, and each config has its own reply.
table Edit | reply: Str {
  plain    | "ready weight=100 omitted=0\n"
  swapped  | "degraded weight=90 omitted=0\noptional x missing\n"
  both     | "degraded weight=80 omitted=0\noptional x missing\n"
  hung     | "degraded weight=95 omitted=0\noptional slow unreadable busy\n"
  bad      | "no reply"
}

fn Edit.config_text(self) -> Text {
  (required, optional): (Str, List<configs.CheckEntry>) = match self {
    :plain => ("app", [])
    :swapped => ("db", checks("app", penalty: 50) + checks("x", penalty: 10))
    :both => ("db app", checks("x", penalty: 20))
    :hung => ("db", checks("slow", penalty: 5))
    :bad => ("app app", checks("y", penalty: 40))
  }

  config_of(checks(required), optional, hold: "1h")
}

test "a penalty changes, checks come and go, and a bad config is rejected, all without a restart" {
  with_server(config_of(checks("app"), checks("cache", penalty: 30)), () => {
    leave_results("app db", "pass")
    leave_results("cache", "fail cold")
    cold = "omitted=0\noptional cache failed cold\n"
    expect full_reply() == "degraded weight=70 {cold}"
    write_file("config.json", config_of(checks("app"), checks("cache", penalty: 10), hold: "1h"))
    wait(5s)
    expect full_reply() == "degraded weight=70 {cold}"
    reload_config([])
    wait(300ms)
    expect full_reply() == "degraded weight=90 {cold}"

    signal_with(config_of(checks("app db")))
    expect replies_during(1s) == ["degraded weight=90 {cold}", ready]

    reload_with(`{`)
    expect full_reply() == ready_but_rejected
    reload_with(none)
    expect full_reply() == ready_but_rejected
    expect send("probe".pad_end(48)) == ready_but_rejected
    expect send("probe".pad_end(47)) == "ready weight=100 omitted=1\n"
    reload_with(config_of(checks("app db")))
    expect full_reply() == ready

    reload_with(config_of(checks("app db disk")))
    expect full_reply() == "down weight=0 omitted=0\ncritical disk missing\n"
    reload_with(config_of(checks("app db"), checks("disk", penalty: 20), hold: "4s"))
    wait(500ms)
    expect full_reply()
      == "waiting weight=0 omitted=0\nrecovery host waiting 4s left\noptional disk missing\n"
    wait(4s)
    expect full_reply() == "degraded weight=80 omitted=0\noptional disk missing\n"
  })
}

test "a ramp that has begun keeps its length, and the next recovery has the new one" {
  with_server(config_of(checks("app"), ramp: "100s"), () => {
    leave_results("app", "pass")
    began = checkpoint()
    wait(10s)
    reload_with(config_of(checks("app")))
    wait_until(began, 20.5s)
    expect full_reply() == "ramping weight=21 omitted=0\nrecovery host ramping 80s left\n"
    _ = reply_to("fail")
    expect reply_to("pass") == ready
  })
}

test "a kept check has its result and its age, and is judged by its new max_age" {
  config_text = config_of(checks("app", max_age: "1m"), hold: "2s")
  with_server(config_text, () => {
    written = checkpoint()
    leave_results("app", "pass")
    wait(3s)
    leave_results("app", "")
    reload_with(config_text)
    expect full_reply() == ready
    wait_until(written, 30s)
    reload_with(config_of(checks("app", max_age: "10s"), hold: "2s"))
    wait_until(written, 35.5s)
    expect full_reply() == "down weight=0 omitted=0\ncritical app stale 36s old\n"
    reload_with(config_text)
    wait(1.9s)
    expect status() == "waiting weight=0"
    wait(200ms)
    expect full_reply() == ready
    wait_until(written, 59.9s)
    expect full_reply() == ready
    wait(200ms)
    expect status() == "down weight=0"
  })
}

test "a check that moves is still `future`, and one that's dropped is forgotten" {
  with_server(config_of(checks("app"), checks("db", penalty: 5)), () => {
    write_pass_dated("results/db", 5s)
    leave_results("app", "pass")
    wait(10s)
    reload_with(config_of(checks("app db")))
    wait(1s)
    expect full_reply() == "down weight=0 omitted=0\ncritical db future\n"
    reload_with(config_of(checks("app")))
    reload_with(config_of(checks("app db")))
    expect full_reply() == ready
  })
}

test "each reload is logged, and a rejected one as a start would put it" {
  with_server(config_of(checks("app")), () => {
    leave_results("app", "pass")
    since = checkpoint()
    reload_with(each<Str?>(`{"required": []}`, `{`, "", none))
    complaint = run_command(arguments.join(" ")).stderr.trim().trim_prefix("error: ")
    reload_with(config_of(checks("app db")))
    expect since.log_lines().filter(line => not line.starts_with("error: ")) == [
      "a reload was rejected: {complaint}",
      "a reload was accepted",
      "the host is down: critical db missing",
    ]
  })
}

test "a config file that hangs holds up no probe, no scan and no SIGTERM" {
  with_server(config_of(checks("app")), () => {
    leave_results("app", "pass")
    write_file("config.json", config_of(checks("db")))
    set_disk_fault(:stalled("config.json"))
    reload_config([])
    expect replies_during(5s) == [ready]
    expect reply_to("oops") == app_malformed
    set_disk_fault(:ok)
    wait(1s)
    expect full_reply() == "down weight=0 omitted=0\ncritical db missing\n"

    set_disk_fault(:stalled("config.json"))
    reload_config([])
    wait(1s)
    since = checkpoint()
    send_sigterm()
    expect since.exit_codes() == [0] and checkpoint().at - since.at < 1000
    expect since.log_lines().is_empty()
  })
}

test "after several signals, the file as it was at the last one decides" {
  with_server(config_of(checks("app")), () => {
    leave_results("app slow", "pass")
    set_disk_fault(:stalled("results/slow"), optional: true)
    since = checkpoint()
    signal_with(each<Text>(config_of(checks("app slow")), `{`))
    wait(each(10ms, 1s))
    (last, due): (Text, Str) =
      each((config_of(checks("app")), ready), (Text(`{`), ready_but_rejected))
    signal_with(last)
    wait(10ms)
    write_file("config.json", config_of(checks("unsignaled")))
    given = replies_during(4s)
    expect given.all(reply => reply.starts_with(ready)) and given.last() == due
    expect since.log_lines().size == 2
  })
}

test "a reload that's waiting for an empty file is superseded by the next" {
  first = config_of(checks("app"))
  files: [(Str, [u8])] = [("config.json", first), ("results/app", "pass"), ("results/db", "")]
  scenarios.run(main.main, autostart: false, settings: arguments, files: files, () => {
    since = checkpoint()
    start([])
    signal_with(config_of(checks("app db")))
    expect replies_during(1s) == [ready]
    signal_with(first)
    expect replies_during(3s) == [ready]
    expect since.log_lines()
      == ["the host is ready", "a reload was superseded by a later signal", "a reload was accepted"]
  })
}

test "balancers that probe during reloads only see whole configs, and a host in service" (
  edits: List<(Edit, u8)>,
) {
  set_time_limit(120s)
  with_server(config_of(checks("app")), () => {
    leave_results("app db slow", "pass")
    set_disk_fault(:stalled("results/slow"), optional: true)
    made = edits.first_items(4)
    (_, first, second) = tasks.all(
      () => for (change, pause) in made {
        signal_with(change.config_text())
        wait(Int(pause) * 2ms)
      },
      () => replies_during(2s, "first"),
      () => replies_during(2s, "second"),
    )
    for given in first + second {
      expect Edit.all.any(change => change.reply == given.trim_suffix("config host rejected\n"))
    }

    wait(3s)
    last = made.last()?.0 else :plain
    if last is :bad {
      expect full_reply().ends_with("config host rejected\n")
    } else {
      expect full_reply() == last.reply
    }
  })
}
