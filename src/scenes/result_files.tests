// What a result file may hold, and what happens when it's damaged or repaired.
import server/scenarios { main_host, remove_file, set_disk_fault, wait }
import ./configs { checks, config_of }
import ./steps {
  Damage, app_malformed, damage_file, full_reply, leave_results, ready, reply_to, status,
  with_server,
}

with scenarios

test "removing a result takes the host out, but rewriting one doesn't" {
  with_server(() => {
    leave_results("app disk", "pass\n")
    leave_results("app", "")
    expect status() == "ready weight=100"
    remove_file("results/app")
    wait(300ms)
    expect status() == "down weight=0"
  })
}

test "a pass that can no longer be read stops counting, until it can" {
  with_server(() => {
    leave_results("app disk", "pass")
    main_host().edit_disk(disk => disk.denied.push("results/app"))
    wait(300ms)
    expect full_reply() == "down weight=0 omitted=0\ncritical app unreadable denied\n"
    main_host().edit_disk(disk => disk.denied.clear())
    wait(300ms)
    expect status() == "ready weight=100"
  })
}

test "a check that appends its failures doesn't renew its pass" {
  with_server(config_of(checks("app", max_age: "1s")), () => {
    leave_results("app", "pass\n")
    expect full_reply() == ready
    for count in 1..=10 {
      leave_results("app", "pass\n" + "fail db refused\n".repeat(count))
    }

    expect full_reply() == app_malformed
    wait(1s)
    expect full_reply() == "down weight=0 omitted=0\ncritical app stale 2s old\n"
  })
}

test "a pass that's followed by another result is malformed" {
  with_server(config_of(checks("app", max_age: "1m")), () => {
    expect reply_to("pass\n") == ready
    expect reply_to("pass\nfail db refused\n") == app_malformed
    expect reply_to("pass\npass\n") == app_malformed
    expect reply_to("pass\r\nchecked 3 disks\r\n\r\n  fail\r\n") == app_malformed
  })
}

test "other later lines are ignored, and so is all that follows a fail" {
  with_server(config_of(checks("app", max_age: "1m")), () => {
    expect reply_to("pass\nfailures: 0\npassed 12 of 12\nnone will fail\n") == ready
    expect reply_to("fail db refused\nfail cache refused\npass\n")
      == "down weight=0 omitted=0\ncritical app failed db refused\n"
  })
}

test "a second result is seen only in the first 1,024 bytes" {
  with_server(config_of(checks("app", max_age: "1m")), () => {
    expect reply_to("pass\n{"x".repeat(1019)}\nfail\n") == ready
    expect reply_to("pass\n{"x".repeat(1000)}\nfail\n") == app_malformed
  })
}

test "a malformed file that's repaired is noticed" {
  with_server(config_of(checks("app", max_age: "1m")), () => {
    expect reply_to("oops\n") == app_malformed
    expect reply_to("pass\n") == ready
  })
}

test "a file that's repaired is noticed, whatever was wrong with it, and for however long" {
  name = each("app", "cache")
  damage = each(Damage.all)
  with_server(config_of(checks("app"), checks("cache", penalty: 5)), () => {
    leave_results("app cache", "pass\n")
    for broken_for in [3s, 1m] {
      damage_file("results/{name}", damage)
      wait(broken_for)
      expect full_reply().contains("{name} {damage.problem}")
      set_disk_fault(:ok)
      main_host().edit_disk(disk => disk.denied.clear())
      leave_results("app cache", "pass\n")
      expect full_reply() == ready
    }
  })
}
