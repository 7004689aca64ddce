// The command line, tried on the real main. The other scenes are in scenes/, by subject.
import server/scenarios { checkpoint, run_command, send_sigterm, set_disk_fault, write_file }
import ./scenes/configs { checks, config_of, sample_config }
import ./scenes/steps { arguments, full_reply, leave_results, ready, with_ready_host, with_server }

with scenarios

// Starting and stopping

test "a start still needs --listen and --results" {
  scenarios.run(main, autostart: false, files: [("config.json", sample_config)], () => {
    (given, left_out) =
      each(("--results results", "--listen"), ("--listen 127.0.0.1:8090", "--results"))
    ended = run_command("--config config.json {given}")
    expect ended.exit_code == 2 and ended.stderr.contains("{left_out} is needed")
  })
}

test "a bad config stops it from starting" {
  scenarios.run(main, autostart: false, files: [("config.json", `{"required": []}`)], () => {
    ended = run_command(arguments.join(" "))
    expect ended.exit_code == 2 and ended.stderr.contains("at least one check")
  })
}

test "a second responder on the same port fails, and the first goes on" {
  with_ready_host(config_of(checks("app")), () => {
    second = run_command(arguments.join(" "))
    expect second.exit_code == 1 and second.stdout == ""
    expect full_reply() == ready
  })
}

test "SIGTERM stops it promptly" {
  with_server(() => {
    since = checkpoint()
    send_sigterm()
    expect since.exit_codes() == [0] and checkpoint().at - since.at < 1000
  })
}

// --check

test "--check accepts a good config, and uses neither the port nor the results" {
  with_server(sample_config.utf8_lossy(), () => {
    leave_results("app", "pass")
    set_disk_fault(:stalled("results"), optional: true)
    others = each("", "--listen 127.0.0.1:8090", "--results results")
    expect run_command("--check --config config.json {others}")
      == scenarios.CommandResult { stdout: "ok\n" }
  })
}

test "--check refuses a bad config just as a start does" {
  scenarios.run(main, autostart: false, () => {
    (contents, complaint): (Str?, Str) = each(
      (`{"required":[]}`, "at least one check has to be required"),
      (`{`, "must be JSON"),
      (none, "no such file"),
    )
    if contents is some(text) { write_file("config.json", text) }
    checked = run_command("--check --config config.json")
    expect checked.exit_code == 2 and checked.stdout == "" and checked.stderr.contains(complaint)
    expect checked == run_command(arguments.join(" "))
  })
}

test "--check accepts a grace only if it's a length of time, on a required check" {
  scenarios.run(main, autostart: false, () => {
    write_file("config.json", config_of(checks("app", grace: "0s")))
    expect run_command("--check --config config.json") == scenarios.CommandResult { stdout: "ok\n" }
    misplaced = "the name at column 85 isn't allowed here"  // That name is "grace".
    for (bad, complaint) in [
      (config_of(checks("app", grace: "-1s")), "grace must be a length of time"),
      (config_of(checks("app", grace: "soon")), "grace must be a length of time"),
      (config_of(checks("db"), checks("app", grace: "0s", penalty: 5)), misplaced),
      (config_of(checks("db"), checks("app", grace: "3s", penalty: 5)), misplaced),
    ] {
      write_file("config.json", bad)
      checked = run_command("--check --config config.json")
      expect checked.exit_code == 2 and checked.stdout == "" and checked.stderr.contains(complaint)
    }
  })
}

test "--check accepts 31 nested groups, and no more" {
  depth = each(31, 32)
  config_text = config_of(checks("app"), rule: "{"any(".repeat(depth)}app{")".repeat(depth)}")
  scenarios.run(main, autostart: false, files: [("config.json", config_text)], () => {
    checked = run_command("--check --config config.json")
    if depth == 31 {
      expect checked == scenarios.CommandResult { stdout: "ok\n" }
    } else {
      expect checked.exit_code == 2 and checked.stderr.contains("nested too deeply")
    }
  })
}

test "--check refuses an unknown field, unless STET_UNKNOWN_KEYS=warn is set" {
  config_text = config_of(checks("app"), owner: "ops")
  scenarios.run(main, autostart: false, files: [("config.json", config_text)], () => {
    expect run_command("--check --config config.json").exit_code == 2
    warned = run_command("STET_UNKNOWN_KEYS=warn --check --config config.json")
    expect warned.exit_code == 0 and warned.stdout == "ok\n"
  })
}
