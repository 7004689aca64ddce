import system { FakeDisk }

with Fs, Disk, FileInfo, FileControl = FakeDisk.new()

expect parse("pass") == :passed
expect parse("pass 41% used\r\nand more\n") == :passed
expect parse("fail\n") == :failed("")
expect parse("fail\t no route \r\nand more\n") == :failed("no route")
expect parse("fail\t no route \r\npass\n") == :several("no route")
expect parse("pass\nfail\n") == :several(none)
expect parse("oops\npass\npass\n") == :several(none)

test "only the word pass, at the start of the first line, passes" {
  expect parse(each("pas", "passed", "PASS", "ok", "\npass", "not pass", "pass\0")) == :malformed
}

test "a message is made safe to print, and is cut between characters" {
  expect parse("fail a\rb\u{1b}[2J") == :failed("a b [2J")
  expect parse(concat(["fail ", [0xff]])) == :failed("\u{fffd}")
  expect parse("fail x{"é".repeat(300)}") == :failed("x{"é".repeat(99)}")
}

test "a file is read with its time, however long it is" {
  io.save("disk", "pass\n{"x".repeat(100_000)}")
  stat = io.stat("disk") else panic("it was just saved")
  expect read("disk") == :written(:passed, stat.modified.moment())
}

test "a file that holds no result says why" {
  io.save("empty", "")
  io.make_folders("folder")
  io.save("secret", "pass")
  Fs.denied.push("secret")
  expect read("empty") == :empty
  expect read("nothing") == :missing
  expect read("folder") == :unreadable("not_file")
  expect read("secret") == :unreadable("denied")
}

test "a longer word that's cut off by the end of the read isn't a pass" {
  io.save("disk", "{" ".repeat(each(1015..1025))}passive")
  expect read("disk") is :written(:malformed, _)
  io.save("disk", "{" ".repeat(1019)}pass\n")
  expect read("disk") is :written(:passed, _)
}

test "a later word that's cut off by the end of the read is judged by the part that was read" {
  word = each("failures", "passed")
  letters_read = each(0..=6)
  io.save("disk", "pass\n".pad_end(1024 - letters_read) + word)
  :written(outcome, _) = read("disk") else panic("it was just saved")
  expect outcome == if letters_read == 4 { :several(none) } else { :passed }
}
