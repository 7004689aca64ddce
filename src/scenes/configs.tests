// Writes a scene's config. A field that's none is left out, so that the program's default applies.
import json { Json }

pub data CheckEntry is Json { name: Text, max_age: Text, grace: Text?, penalty: Int? }

data ConfigFile is Json {
  required: List<CheckEntry>,
  optional: List<CheckEntry>?,
  rule: Text?,
  hold: Text?,
  ramp: Text?,
  owner: Text?,  // a field that the program doesn't know
}

// One check for each word of `names`, all with the same limits. Join unlike checks with `+`.
pub fn checks(
  names: Str,
  max_age: Str = "1h",
  grace: Text? = none,
  penalty: Int? = none,
) -> List<CheckEntry> {
  names.words().map(name => CheckEntry { name, max_age, grace, penalty })
}

// Unless it's given a hold or a ramp, a healthy host is ready at once.
pub fn config_of(
  required: List<CheckEntry>,
  optional: List<CheckEntry>? = none,
  rule: Text? = none,
  hold: Text? = "0s",
  ramp: Text? = "0s",
  owner: Text? = none,
) -> Text {
  json.encode(ConfigFile { required, optional, rule, hold, ramp, owner })
}

// Names for many checks, such as "r1 r2 r3".
pub fn numbered(prefix: Str, count: Size) -> Text {
  List.filled_by(count, at => "{prefix}{at + 1}").join(" ")
}

// The rule that any one of these checks meets.
pub fn any_of(names: Str) -> Text { "any({names.words().list().join(", ")})" }

pub const sample_config: [u8] = embed "../../example.json"

pub const with_optional = config_of(
  checks("app"),
  checks("cache", penalty: 30) + checks("gpu", max_age: "10s", penalty: 80),
  ramp: "20s",
)

pub const graceful_app = config_of(checks("app", grace: "3s"), hold: "2s")
