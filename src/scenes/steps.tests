// The steps that scenes share. A scene runs the real main on a simulated network, disk and clock.
import server/scenarios {
  Checkpoint, checkpoint, main_host, move_clock, reload_config, remove_file, set_disk_fault,
  udp_connect_to, wait, write_bytes, write_file,
}
import ../main
import ./configs { checks, config_of }

// Starting the responder

pub const arguments = [
  "--listen", "127.0.0.1:8090", "--config", "config.json", "--results", "results",
]

const app_and_disk = config_of(checks("app", max_age: "10s") + checks("disk"))

pub fn with_server(config_text: Str = app_and_disk, scenario: fn()) {
  scenarios.run(main.main, settings: arguments, files: [("config.json", config_text)], scenario)
}

// Starts with a host that's ready, and whose checks app and db have passes.
pub fn with_ready_host(config_text: Str, scenario: fn()) {
  with_server(config_text, () => {
    leave_results("app db", "pass")
    wait(2s)
    expect full_reply() == ready
    scenario()
  })
}

// Time

pub fn elapsed(since: Checkpoint) -> Duration { (checkpoint().since - since.since) * 1ms }

pub fn wait_until(since: Checkpoint, length: Duration) { wait(length - elapsed(since)) }

// Probes

pub const ready = "ready weight=100 omitted=0\n"
pub const app_failed = "down weight=0 omitted=0\ncritical app failed\n"
pub const app_malformed = "down weight=0 omitted=0\ncritical app malformed\n"
pub const app_busy = "down weight=0 omitted=0\ncritical app unreadable busy\n"

// Sends a datagram, and returns the reply, which is empty if there was none.
pub fn send(datagram: Str, client: Str = "balancer") -> Text {
  udp_connect_to(client, 8090)
  write_bytes(client, datagram, 100ms).bytes().utf8_lossy()
}

// Returns the verdict and the weight.
pub fn status() -> Text { send("probe").cut_text(" omitted=").0 }

// Returns the reply to a probe that has room for the reasons.
pub fn full_reply(client: Str = "balancer") -> Text { send("probe".pad_end(512), client) }

// Probes every 10 ms, and returns each reply that differs from the one before.
pub fn replies_during(length: Duration, client: Str = "balancer") -> List<Text> {
  since = checkpoint()
  var given = List<Text>()
  while elapsed(since) < length {
    given.push(full_reply(client))
    wait(10ms)
  }

  given.dedup()
  given
}

// Result files

// Leaves the same result for each of the checks, and waits for the next round to take it in.
pub fn leave_results(names: Str, contents: Str) {
  for name in names.words() { write_file("results/{name}", contents) }
  wait(300ms)
}

// Replaces app's file, and returns the reply a second later.
pub fn reply_to(contents: Str) -> Text {
  write_file("results/app", contents)
  wait(1s)
  full_reply()
}

pub fn write_pass_dated(path: Str, offset: Duration) {
  move_clock(offset)
  write_file(path, "pass\n")
  move_clock(-offset)
}

// Each thing that can be wrong with a file, and the problem that a reply then gives.
pub table Damage | problem: Str {
  failed         | "failed"
  garbled        | "malformed"
  appended       | "malformed"
  emptied        | "empty"
  removed        | "missing"
  denied         | "unreadable denied"
  hung           | "unreadable busy"
  backdated      | "stale"
  postdated      | "future"
}

pub fn damage_file(path: Str, damage: Damage) {
  match damage {
    :failed => write_file(path, "fail\n")
    :garbled => write_file(path, "oops\n")
    :appended => write_file(path, "pass\nfail\n")
    :removed => remove_file(path)
    :denied => main_host().edit_disk(disk => disk.denied.push(path))
    :hung => set_disk_fault(:stalled(path))
    :backdated => write_pass_dated(path, -2h)
    :postdated => write_pass_dated(path, 2h)
    :emptied => {
      remove_file(path)  // Otherwise it would keep its pass.
      wait(300ms)
      write_file(path, "")
    }
  }
}

// Reloads

// Replaces the config and sends SIGHUP, without waiting for the outcome.
pub fn signal_with(config_text: Str) { reload_config([("config.json", config_text)]) }

// Returns once the reload has been accepted or rejected. With no text, the file is removed.
pub fn reload_with(config_text: Str?) {
  since = checkpoint()
  if config_text is some(text) {
    write_file("config.json", text)
  } else {
    remove_file("config.json")
  }

  reload_config([])
  while not since.log_lines().any(line => line.starts_with("a reload was")) {
    expect elapsed(since) < 3s
    wait(10ms)
  }
}
