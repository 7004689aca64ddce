// These tests run the real main on a simulated network, disk and clock.
import tasks
import server/scenarios { checkpoint, send_sigterm, udp_connect_to, write_bytes }

with scenarios

fn with_server(scenario: fn()) {
  scenarios.run(main, settings: ["--listen", "127.0.0.1:8090"], scenario)
}

// Sends a datagram, and returns the reply, which is empty if there was none.
fn send(datagram: Str, client: Str = "balancer") -> Text {
  udp_connect_to(client, 8090)
  write_bytes(client, datagram, 100ms).bytes().utf8_lossy()
}

test "a probe gets a verdict, and anything else gets no reply" {
  with_server(() => {
    expect send("probe\n") == "down weight=0\n"
    expect send("GET / HTTP/1.1\r\n\r\n") == ""
    expect send("down weight=0\n") == ""
    expect send("probe 7") == "down weight=0 id=7\n"
  })
}

test "balancers that probe at once each get their own reply" {
  with_server(() => {
    replies = simulate(only: [], () => tasks.map_index(3, i => send("probe {i}", "balancer-{i}")))
    expect replies == List.filled_by(3, i => "down weight=0 id={i}\n")
  })
}

test "SIGTERM stops it promptly" {
  with_server(() => {
    since = checkpoint()
    send_sigterm()
    expect since.exit_codes() == [0] and checkpoint().at - since.at < 1000
  })
}
