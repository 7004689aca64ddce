// What a probe is answered with.
import tasks
import server/scenarios { wait }
import ./configs { checks, config_of, sample_config, with_optional }
import ./steps { full_reply, leave_results, ready, send, with_ready_host, with_server }

with scenarios

test "a probe gets a verdict, and anything else gets no reply" {
  with_server(() => {
    expect send("probe\n") == "down weight=0 omitted=2\n"
    expect send("GET / HTTP/1.1\r\n\r\n") == ""
    expect send("down weight=0\n") == ""
    expect send("probe 7") == "down weight=0 omitted=2 id=7\n"
  })
}

test "a tab is padding, but only a space comes before an id" {
  with_ready_host(config_of(checks("app")), () => {
    expect send("probe\t\t") == ready
    expect send("probe   7\t\0") == "ready weight=100 omitted=0 id=7\n"
    expect send("probe\t7") == ""
  })
}

test "balancers that probe at once each get their own reply" {
  with_server(() => {
    replies = simulate(only: [], () => tasks.map_index(3, i => send("probe {i}", "balancer-{i}")))
    expect replies == List.filled_by(3, i => "down weight=0 omitted=2 id={i}\n")
  })
}

test "a longer probe gets more reasons, and is told how many are left" {
  with_server(with_optional, () => {
    leave_results("gpu", "pass")
    wait(11s)
    leave_results("app", "fail port 80 refused\nthe second line\n")
    app = "critical app failed port 80 refused\n"
    gpu = "optional gpu stale 12s old\n"
    cache = "optional cache missing\n"
    expect send("probe 1".pad_end(512)) == "down weight=0 omitted=0 id=1\n{app}{gpu}{cache}"
    expect send("probe 2".pad_end(100)) == "down weight=0 omitted=1 id=2\n{app}{gpu}"
    expect send("probe 3".pad_end(65)) == "down weight=0 omitted=2 id=3\n{app}"
    expect send("probe 4".pad_end(64)) == "down weight=0 omitted=3 id=4\n"
  })
}

test "a recovering host says how long it has left" {
  with_server(config_of(checks("app"), hold: none, ramp: none), () => {
    leave_results("app", "pass")
    wait(10s)
    expect full_reply() == "waiting weight=0 omitted=0\nrecovery host waiting 20s left\n"
    wait(50s)
    expect full_reply() == "ramping weight=50 omitted=0\nrecovery host ramping 30s left\n"
  })
}

test "the longest reason fits in 512 bytes, beside the longest id" {
  name = "n".repeat(64)
  id = "i".repeat(64)
  with_server(config_of(checks(name)), () => {
    leave_results(name, "fail {"x".repeat(5000)}")
    expect send("probe {id}".pad_end(512))
      == "down weight=0 omitted=0 id={id}\ncritical {name} failed {"x".repeat(200)}\n"
  })
}

test "the sample config gives the reply that README.md shows" {
  with_server(sample_config.utf8_lossy(), () => {
    leave_results("dns3", "fail timed out\n")
    leave_results("app dns1 dns2", "pass\n")
    expect send("probe 1".pad_end(512)) == """
      waiting weight=0 omitted=0 id=1
      recovery host waiting 5s left
      optional cache missing
      tolerated dns3 failed timed out

      """
  })
}
