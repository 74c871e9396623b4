// The format of a log, which has one frame on each line: its time, its sender and its bytes in hex.
//
//     12.034 brake 05a0ff5b
import codec
import ./schema

// The time isn't checked. It's only repeated in the report, so it's kept as it was written.
pub data Frame { time: Str, sender: Str, bytes: List<u8> }

const byte_order_mark = "\u{feff}"

// Any line but a blank one or a comment counts as a frame, even if it can't be read.
pub fn is_frame(line: [u8]) -> Bool {
  without_mark(line).trim_start().first() is some(first) and first != '#'
}

pub fn parse(line: [u8]) -> Frame? {
  var words = without_mark(line).words()
  time = try words.next()
  sender = try words.next()
  hex = words.next() else ""  // A frame may have no bytes.
  if words.next() is not none or not is_time(time) or not schema.is_sender_name(sender) {
    return none
  }

  Frame { time: try time.utf8(), sender: try sender.utf8(), bytes: try codec.from_hex(hex) }
}

// Some Windows tools begin each file that they write with this mark.
fn without_mark(line: [u8]) -> [u8] { line.strip_prefix(byte_order_mark) else line }

fn is_time(word: [u8]) -> Bool {
  (seconds, fraction) = word.cut('.')
  word.size <= 32 and is_digits(seconds) and is_digits(fraction else "0")
}

fn is_digits(word: [u8]) -> Bool { not word.is_empty() and word.all(c => c.is_digit()) }
