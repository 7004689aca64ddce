// How results become a verdict and a weight, and how those are logged.
import server/scenarios { checkpoint, close, kill, move_clock, start, wait, write_file }
import ./configs { checks, config_of, with_optional }
import ./steps { full_reply, leave_results, send, status, with_server }

with scenarios

const two_of_three = config_of(
  checks("app dns1 dns2") + checks("dns3", max_age: "10s"),
  rule: "all(app, 2 of (dns1, dns2, dns3))",
)

// Each verdict can come and go between two scans.
const hasty = config_of(
  checks("app", max_age: "700ms"),
  checks("cache", max_age: "550ms", penalty: 30),
  hold: "50ms",
  ramp: "120ms",
)

type Rewrite = nothing | app | both

// The rule

test "the host is ready only while every check has a fresh pass" {
  with_server(() => {
    leave_results("app", "pass\n")
    expect status() == "down weight=0"
    leave_results("disk", "pass\n")
    expect status() == "ready weight=100"
    leave_results("disk", "fail full\n")
    expect status() == "down weight=0"
    leave_results("app disk", "pass\n")
    wait(9s)
    expect status() == "ready weight=100"
    wait(1s)
    expect status() == "down weight=0"
  })
}

test "two of three are enough, but a stale pass isn't one of the two" {
  with_server(two_of_three, () => {
    leave_results("app dns1", "pass")
    expect status() == "down weight=0"
    leave_results("dns3", "pass")
    expect status() == "ready weight=100"
    wait(10s)
    expect status() == "down weight=0"
  })
}

test "no fault makes a host that's down look healthy, and it's answering again afterward" {
  with_server(two_of_three, () => {
    leave_results("app dns1", "pass")
    leave_results("dns2 dns3", "fail")
    simulate(() => {
      wait(300ms)
      reply = send("probe")
      expect reply.is_empty() or reply.starts_with("down weight=0 ")  // A datagram may be lost.
    })

    leave_results("dns2", "pass")
    wait(15s)
    close("balancer")
    expect status() == "ready weight=100"
  })
}

// Recovery and penalties

// The default hold is 30s, and the default ramp 60s.
test "a recovered host waits, and then its share climbs" {
  with_server(config_of(checks("app"), hold: none, ramp: none), () => {
    leave_results("app", "pass")
    expect status() == "waiting weight=0"
    wait(29s)
    expect status() == "waiting weight=0"
    wait(1s)  // The hold began at a scan, up to 250 ms after the file was written.
    expect status() == "ramping weight=1"
    wait(30s)
    expect status() == "ramping weight=50"
    wait(30s)
    expect status() == "ready weight=100"
  })
}

test "a relapse starts the wait again, even if no probe saw it" {
  with_server(config_of(checks("app"), hold: none, ramp: none), () => {
    leave_results("app", "pass")
    wait(each(20s, 60s, 100s))
    leave_results("app", "fail")
    leave_results("app", "pass")
    wait(29s)
    expect status() == "waiting weight=0"
  })
}

test "a restart is a recovery, and setting the clock forward doesn't shorten it" {
  with_server(config_of(checks("app"), hold: none, ramp: none), () => {
    leave_results("app", "pass")
    wait(100s)
    kill()
    start([])
    move_clock(10m)
    wait(1s)
    expect status() == "waiting weight=0"
  })
}

test "optional checks reduce the weight, but never to 0, and don't restart the ramp" {
  with_server(with_optional, () => {
    leave_results("app gpu", "pass")
    expect status() == "ramping weight=1"
    wait(10s)
    leave_results("gpu", "pass")
    expect status() == "ramping weight=36"  // 70% of 52
    wait(11s)
    expect status() == "degraded weight=1"
    leave_results("cache", "pass")
    expect status() == "degraded weight=20"
    leave_results("gpu", "pass")
    expect status() == "ready weight=100"
    leave_results("app", "fail")
    expect status() == "down weight=0"
  })
}

test "an optional check with a penalty of 0 only adds a reason" {
  with_server(config_of(checks("app"), checks("cache", penalty: 0)), () => {
    leave_results("app", "pass")
    expect full_reply() == "ready weight=100 omitted=0\noptional cache missing\n"
  })
}

// The log

test "each change of verdict is logged once, with its most serious reason" {
  with_server(config_of(checks("app", max_age: "100s"), hold: none, ramp: none), () => {
    wait(1s)
    since = checkpoint()
    leave_results("app", "pass")
    wait(110s)
    expect since.log_lines() == [
      "the host is waiting: recovery host waiting 30s left",
      "the host is ramping: recovery host ramping 60s left",
      "the host is ready",
      "the host is down: critical app stale 101s old",
    ]
  })
}

test "a lapse that's over by the next scan is logged, with the check that caused it" {
  with_server(config_of(checks("app", max_age: "10s"), hold: none, ramp: none), () => {
    wait(each(1000ms, 1080ms, 1160ms))
    since = checkpoint()
    write_file("results/app", "pass")
    wait(10s + 10ms)
    leave_results("app", "pass")
    expect since.log_lines() == [
      "the host is waiting: recovery host waiting 30s left",
      "the host is down: critical app stale 11s old",
      "the host is waiting: recovery host waiting 30s left",
    ]
  })
}

test "every verdict that a prober is given is in the log, in order" (steps: List<(Rewrite, u8)>) {
  with_server(hasty, () => {
    since = checkpoint()
    leave_results("app cache", "pass")
    var given = List<Text>()
    for (rewrite, pause) in steps.first_items(12) {
      given.push(status().cut(' ').0)
      if rewrite is :app | :both { write_file("results/app", "pass") }
      if rewrite is :both { write_file("results/cache", "pass") }
      wait(pause * 1ms)
    }

    wait(300ms)
    given.dedup()
    var matched = 0
    for line in since.log_lines() {
      if given.get(matched) is some(next) and line.starts_with("the host is {next}") {
        matched += 1
      }
    }

    expect given[matched..].is_empty()
  })
}
