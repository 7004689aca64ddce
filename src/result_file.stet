// Reads the file that a local check leaves. Its first line is `pass` or `fail`, and then perhaps a
// message. A pass has to be the only result in it. Its modification time says when the check ran.
import io

const max_read_size = 1024
const max_message_size = 200

pub type Outcome =
  | passed
  | failed(message: Text)
  | malformed
  | several(failure: Text?)  // more than one result, with the message if the first line is a fail

// What's known of a file. A reply calls each of the last three `unreadable busy`.
pub type Reading =
  | written(outcome: Outcome, modified: Moment)
  | empty  // as it is for a moment during `echo pass > FILE`
  | missing
  | unreadable(cause: Text)
  | given_up  // `io` reached its own time limit, or found the file in use.
  | hung      // The readers saw its read take too long.
  | unread    // Its first read has neither ended nor hung.

pub fn read(path: Path) -> Reading {
  claim before io.open(opened) { opened == path }

  // The time is taken before the contents, so a rewrite in between can't make an old result new.
  claim before io.File.stat { io.File.read_at never called }
  claim if result is :written(_, modified) {
    last io.File.stat returned stat and modified == stat.modified.moment()
  }

  // An empty file keeps the last result, so a file that says `fail` must never be taken for one.
  claim (result is :empty) == (io.File.read_at returned 0)

  // A read that ends always has something to report.
  claim result is not :hung | :unread

  // The result is what the start of the file says.
  claim if result is :written(outcome, _) {
    any io.File.read_at(_, at, bytes) returned size {
      at == 0
        and 0 < size <= bytes.size
        and bytes.size == max_read_size
        and outcome == parse(bytes[..size])
    }
  }

  read_file(path) catch e {
    match e.reason {
      :missing => :missing
      :busy => :given_up
      else => :unreadable(e.reason.name)
    }
  }
}

fn read_file(path: Path) -> Reading {
  file = io.open(path)
  stat = file.stat()
  if stat.kind is not :file { fail file.error(:not_file) }
  var buffer = [u8(0); max_read_size]
  size = file.read_at(0, edit buffer)
  if size == 0 { :empty } else { :written(parse(buffer[..size]), stat.modified.moment()) }
}

spec fn begins_with_word(line: [u8], word: [u8]) -> Bool {
  text = line.trim()
  text.starts_with(word) and (text.size == word.size or text[word.size].is_space())
}

spec fn holds_result(line: [u8]) -> Bool {
  begins_with_word(line, "pass") or begins_with_word(line, "fail")
}

pub fn parse(contents: [u8]) -> Outcome {
  // A file that's seen to hold more than one result never passes, wherever they are.
  spec seen = contents.parts('\n')
  claim (result is :several(_)) == (seen.count(line => holds_result(line)) > 1)

  // It passes exactly when the first word of the first line is `pass`, that word was read whole,
  // and no later line holds a result.
  claim (result is :passed)
    == (begins_with_word(seen[0], "pass")
      and not (contents.size == max_read_size and contents.trim_start() == "pass")
      and not seen[1..].any(line => holds_result(line)))

  // A file that begins with `fail` has failed, whatever follows. So all others are malformed.
  claim (result is :failed(_) | :several(some(_))) == begins_with_word(seen[0], "fail")

  lines = contents.split('\n').list()
  (word, message) = cut_first_word(lines[0])

  // A check that appends to its file would otherwise keep its first pass fresh for good.
  if lines.count(line => is_result(line)) > 1 {
    return :several(if word == "fail" { printable(message) } else { none })
  }

  if word == "fail" { return :failed(printable(message)) }
  if word != "pass" { return :malformed }

  // The read ended with this word, which may really be `passive`.
  if contents.size == max_read_size and contents.trim_start() == "pass" { return :malformed }
  :passed
}

fn is_result(line: [u8]) -> Bool {
  claim result == holds_result(line)

  word = cut_first_word(line).0
  word == "pass" or word == "fail"
}

// Returns a line's first word, and the rest of it.
fn cut_first_word(line: [u8]) -> ([u8], [u8]) {
  claim (result.0 == "pass") == begins_with_word(line, "pass")
  claim (result.0 == "fail") == begins_with_word(line, "fail")

  text = line.trim()
  word_size = text.find_where(byte => byte.is_space()) else text.size
  (text[..word_size], text[word_size..].trim())
}

// A message ends up in a balancer's logs, and on terminals.
fn printable(message: [u8]) -> Text {
  var text = ""
  for char in message.utf8_lossy().chars {
    text.push_char(if char.is_unsafe_to_print() { ' ' } else { char })
  }

  text.first_bytes(max_message_size)
}
