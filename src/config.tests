import io
import system { FakeDisk }

with Fs, Disk, FileInfo, FileControl = FakeDisk.new()

// Returns why a config with these members is refused, or "" if it isn't.
fn refusal(members: Str) -> Text {
  io.save("config.json", "\{{members}}")
  _ = load("config.json") catch e { return "{e}" }
  ""
}

const app = `{"name": "app", "max_age": "10s"}`

expect refusal("\"required\": [{app}]") == ""
expect refusal(`"required": []`).contains("at least one check")
expect refusal("\"required\": [{app}, {app}]").contains("two checks are named app")
expect refusal("\"required\": [{app}], \"requierd\": []").contains("requierd")
expect refusal(`"required": [{"name": "../app", "max_age": "1s"}]`).contains("must be a letter")
expect refusal(`"required": [{"name": "app"}]`).contains("max_age")
expect refusal(`"required": [{"name": "app", "max_age": "0s"}]`).contains("more than 0s")
expect refusal(`"required": [{"name": "app", "max_age": "-1s"}]`).contains("a length of time")
expect refusal(`"required": [{"name": "app", "max_age": "soon"}]`).contains("a length of time")

test "a rule has to name every required check, and no other" {
  required = "\"required\": [{app}, {app.replace("app", "disk")}]"
  expect refusal(required + `, "rule": "any(app, disk)"`) == ""
  expect refusal(required + `, "rule": "app"`).contains("leaves out the required check disk")
  expect refusal(required + `, "rule": "any(app, dsik)"`).contains("dsik isn't a required check")
}

test "an optional check can't also be required, or be in the rule" {
  cache = `{"name": "cache", "max_age": "1m", "penalty": 30}`
  both = "\"required\": [{app}], \"optional\": [{cache}]"
  expect refusal(both) == ""
  expect refusal(both.replace("cache", "app")).contains("two checks are named app")
  expect refusal(both + `, "rule": "all(app, cache)"`).contains("cache isn't a required check")
  expect refusal(both.replace("30", each("-1", "101"))).contains("must be 0 to 100")
}

test "each field reaches the host" {
  io.save(
    "config.json",
    `
      {
        "required": [
          {"name": "app", "max_age": "1s"},
          {"name": "disk", "max_age": "2m", "grace": "7s"}
        ],
        "optional": [{"name": "cache", "max_age": "3h", "penalty": 4}],
        "rule": "any(disk, app)",
        "hold": "5s",
        "ramp": "600ms"
      }
      `,
  )
  machine = load("config.json")
  expect machine.required == [Check("app", 1s), Check("disk", 2m, grace: 7s)]
  expect machine.optional == [host.Optional { check: Check("cache", 3h), penalty: 4 }]
  expect machine.rule == :at_least(1, [:check(1), :check(0)])
  expect machine.pace == Pace { hold: 5s, ramp: 600ms }
}
