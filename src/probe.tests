expect parse("probe") == Probe { id: none, size: 5 }
expect parse("probe\r\n") == Probe { id: none, size: 7 }
expect parse("probe lb-1/42\n") == Probe { id: "lb-1/42", size: 14 }
expect parse("probe 7  \0\0\0") == Probe { id: "7", size: 12 }
expect parse("probe {"x".repeat(64)}") is not none

test "anything else isn't a probe" {
  datagram = each("", "prob", "probes", " probe", "PROBE", "probe a b", "probe a\nb", "probe é")
  expect parse(datagram) is none
}

expect parse("probe {"x".repeat(65)}") is none

test "any id and any padding are read back" (id: Id, padding_size: u8) {
  datagram = "probe {id}{" ".repeat(padding_size)}"
  expect parse(datagram) == Probe { id, size: datagram.size }
}
