// Reads a probe: the word `probe`, an optional id, and any amount of padding.

const max_id_size = 64
const padding = ascii_set(" \t\r\n\0")

// An id is repeated in the reply's status line, so it has no space or control character.
pub type Id = Text where 1 <= it.size <= max_id_size, it.bytes.all(byte => '!' <= byte <= '~')

pub data Probe {
  id: Id?,     // lets the prober match the reply to its probe
  size: Size,  // of the whole datagram, padding included
}

// Returns none for a datagram that isn't a probe.
pub fn parse(datagram: [u8]) -> Probe? {
  claim if result is some(probe) { probe.size == datagram.size }

  // An id takes room in the probe, so repeating it doesn't amplify anything.
  claim if result is some(probe) { (probe.id?.size else 0) <= datagram.size - 5 }

  rest = try datagram.strip_prefix("probe")
  id = rest.trim_chars(padding)
  if id.is_empty() { return Probe { id: none, size: datagram.size } }
  if not rest.starts_with(" ") { return none }
  Probe { id: try Id.of(try id.utf8()), size: datagram.size }
}
