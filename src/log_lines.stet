// The format of a log, which has one frame on each line: its time, its sender and its bytes in hex.
//
//     12.034 brake 05a0ff5b
import codec
import ./schema

pub type Micros = Int where 0 <= it < 1_000_000_000_000_000_000

// The report repeats `time` as it was written. It's only read into `micros` if the log is timed,
// which it is under a schema with any period.
pub data Frame { time: Str, sender: Str, bytes: List<u8>, micros: Micros = 0 }

const byte_order_mark = "\u{feff}"
const max_line_bytes = 65_536

// A line that arrives in pieces, without its LF. Of a long one, it keeps just enough to tell that
// it's too long even if a CR is left off.
pub type Line { pub readonly whole: ProofOnly<List<u8>> = proof_only([]), start: List<u8> = [] }
  claim @start == @whole[..min(@whole.size, max_line_bytes + 2)]

pub fn Line.new() -> Line {
  claim result.whole.size == 0

  Line {}
}

pub fn Line.extend(edit self, more: [u8]) {
  claim @whole == old @whole + more

  @start.extend(more.first_items(max_line_bytes + 2 - @start.size))
  @whole = proof_only(@whole + more)
}

pub fn Line.clear(edit self) {
  claim @whole.size == 0

  @start.clear()
  @whole = proof_only([])
}

pub fn Line.is_frame(self) -> Bool {
  claim result == counts_as_frame(@whole)

  @is_too_long() or is_frame(@start)
}

// Returns none if the frame can't be read.
pub fn Line.frame(self, is_timed: Bool) -> Frame? {
  claim result == frame_on(@whole, is_timed)

  if @is_too_long() { return none }
  var frame = try parse(@start)
  if is_timed { frame.micros = try to_micros(frame.time) }
  frame
}

fn Line.is_too_long(self) -> Bool {
  (@start.strip_suffix("\r") else @start).size > max_line_bytes
}

// Any line but a blank one or a comment counts as a frame, even if it can't be read.
fn is_frame(line: [u8]) -> Bool {
  claim result == not is_blank_or_comment(line)

  without_mark(line).trim_start().first() is some(first) and first != '#'
}

pub fn parse(line: [u8]) -> Frame? {
  claim result == frame_spelled(line)

  var words = without_mark(line).words()
  time = try words.next()
  sender = try words.next()
  hex = words.next() else ""  // A frame may have no bytes.
  if words.next() is not none or not is_time(time) or not schema.is_sender_name(sender) {
    return none
  }

  Frame { time: try time.utf8(), sender: try sender.utf8(), bytes: try codec.from_hex(hex) }
}

// Some Windows tools begin each file that they write with this mark.
fn without_mark(line: [u8]) -> [u8] { line.strip_prefix(byte_order_mark) else line }

fn is_time(word: [u8]) -> Bool {
  claim result == spells_time(word)

  (seconds, fraction) = word.cut('.')
  word.size <= 32 and is_digits(seconds) and is_digits(fraction else "0")
}

fn is_digits(word: [u8]) -> Bool { not word.is_empty() and word.all(c => c.is_digit()) }

// Drops the digits after the sixth place. Returns none for 10^12 seconds or more.
fn to_micros(time: [u8]) -> Micros? {
  claim if spells_time(time) { result == micros_spelled(time) }

  (seconds, fraction) = time.cut('.')
  var micros = try seconds.parse_digits_max(10, 999_999_999_999)
  for place in 0..6 {
    digit = fraction?.get(place) else '0'
    micros = micros * 10 + try digit.to_digit(10)
  }

  micros
}

// The frames on these lines, in order.
pub spec fn frames_on(lines: [List<u8>], is_timed: Bool) -> [Frame?] {
  claim result.size == lines.count(line => counts_as_frame(line))

  last = lines.last() else return []
  before = frames_on(lines[..lines.size - 1], is_timed)
  if counts_as_frame(last) { before + [frame_on(last, is_timed)] } else { before }
}

// The number of the line that each of those frames is on.
pub spec fn line_numbers(lines: [List<u8>]) -> [Int] {
  claim result.size == lines.count(line => counts_as_frame(line))

  last = lines.last() else return []
  before = line_numbers(lines[..lines.size - 1])
  if counts_as_frame(last) { before + [lines.size] } else { before }
}

pub spec fn counts_as_frame(line: [u8]) -> Bool {
  is_over_64_kib(line) or not is_blank_or_comment(line)
}

pub spec fn frame_on(line: [u8], is_timed: Bool) -> Frame? {
  if is_over_64_kib(line) { return none }
  frame = try frame_spelled(line)
  if is_timed { Frame { ..frame, micros: try micros_spelled(frame.time) } } else { frame }
}

spec fn is_over_64_kib(line: [u8]) -> Bool {
  line.size - Int(line.last() == some('\r')) > 64 * 1024
}

spec fn words_on(line: [u8]) -> [List<u8>] {
  if line.starts_with([0xef, 0xbb, 0xbf]) { line[3..].word_list() } else { line.word_list() }
}

spec fn is_blank_or_comment(line: [u8]) -> Bool {
  words_on(line).size == 0 or words_on(line)[0].first() == some('#')
}

pub spec fn frame_spelled(line: [u8]) -> Frame? {
  words = words_on(line)
  if not (2 <= words.size <= 3 and spells_time(words[0]) and schema.spells_name(words[1])) {
    return none
  }

  Frame {
    time: try words[0].utf8(),
    sender: try words[1].utf8(),
    bytes: try codec.from_hex(words.get(2) else []),
  }
}

// Digits, with at most one point, which is between two of them.
spec fn spells_time(word: [u8]) -> Bool {
  1 <= word.size <= 32 and every at, c in word {
    c is '0'..='9' or c == '.' and 0 < at < word.size - 1 and not word[..at].has('.')
  }
}

spec fn micros_spelled(time: [u8]) -> Micros? {
  (whole, fraction) = time.cut('.')
  six_places = ((fraction else "") + "000000")[..6]
  seconds = value_of_digits(whole, 10)
  if seconds >= 1_000_000_000_000 { return none }
  Micros.of(seconds * 1_000_000 + value_of_digits(six_places, 10))
}
