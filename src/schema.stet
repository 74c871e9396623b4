// A frame schema, which says how each sender lays out its frames, and what a frame holds by it.
import json { Json }

pub const max_frame_bytes = 1024
const max_senders = 256
const max_ignore_entries = 256

const name_characters =
  ascii_set_where(c => c is 'a'..='z' | 'A'..='Z' | '0'..='9' | '_' | '-' | '.')

// A sender's name can be printed in a report as it is.
pub fn is_sender_name(name: [u8]) -> Bool {
  claim result == spells_name(name)

  1 <= name.size <= 64 and name.all(c => name_characters.has(c))
}

pub spec fn spells_name(name: [u8]) -> Bool {
  1 <= name.size <= 64
    and every c in name { c is 'a'..='z' | 'A'..='Z' | '0'..='9' | '_' | '-' | '.' }
}

pub type SenderName = Text where is_sender_name(it), "must be 1 to 64 letters, digits, _, - or ."
pub type FrameLength = Int where 2 <= it <= max_frame_bytes
pub type BytePosition = Int where 0 <= it < max_frame_bytes
pub type Nibble = low | high
pub type Counter = Int where 0 <= it <= 15
pub type PeriodMs = Int where 1 <= it <= 60_000
pub type Percent = Int where 0 <= it <= 100

pub data Sender {
  name: SenderName,
  length: FrameLength,
  checksum_byte: BytePosition,
  counter_byte: BytePosition,
  counter_nibble: Nibble = :low,
  period_ms: PeriodMs? = none,
  tolerance_percent: Percent? = none,
}
  where checksum_byte < length and counter_byte < length and checksum_byte != counter_byte,
    "must have its checksum and its counter in different bytes of the frame",
    tolerance_percent is none or period_ms is not none, "must have a period to have a tolerance"

pub Sender is Json { null_is_none = false }

pub type Senders = List<Sender>
  where 1 <= it.size <= max_senders and has_distinct_names(it),
    "must be 1 to 256 senders with different names"

// A sender's name, or the start of one and then a `*`, which stands for any ending or none.
pub type IgnoreEntry = Text
  where is_ignore_entry(it), "must be a sender's name, or up to 63 of its characters and then a *"

pub type IgnoreList = List<IgnoreEntry>
  where it.size <= max_ignore_entries, "must have at most 256 entries"

fn is_ignore_entry(entry: [u8]) -> Bool {
  start = entry.strip_suffix("*") else return is_sender_name(entry)
  start.size <= 63 and start.all(c => name_characters.has(c))
}

// A schema is shown as it was published, so an empty list is kept apart from none.
pub data Schema { senders: Senders, ignore: IgnoreList? = none }
pub Schema is Json { null_is_none = false }

pub fn Schema.has_ignore_entries(self) -> Bool { @ignore is some(list) and not list.is_empty() }

pub fn fits(entry: [u8], name: [u8]) -> Bool {
  start = entry.strip_suffix("*") else return name == entry
  name.starts_with(start)
}

pub fn Schema.has_periods(self) -> Bool {
  claim result == @is_timed()

  @senders.any(sender => sender.period_ms is not none)
}

pub spec fn Schema.is_timed(self) -> Bool {
  any sender in @senders { sender.period_ms is not none }
}

fn has_distinct_names(senders: [Sender]) -> Bool {
  senders.all(sender => senders.count(other => other.name == sender.name) == 1)
}

pub fn checksum(bytes: [u8]) -> u8 {
  claim result == 255 - bytes.sum() % 256

  var sum: u8 = 0
  for byte in bytes { sum = sum +% byte }

  ~sum
}

// The checksum that this frame should carry, which covers every byte but the checksum's own.
pub fn Sender.checksum_for(self, frame: [u8]) -> u8 {
  require frame.size == @length
  claim result == 255 - (frame[..@checksum_byte].sum() + frame[@checksum_byte + 1..].sum()) % 256

  // The sum is inverted, so adding a byte to the result takes it out of the sum.
  checksum(frame) +% frame[@checksum_byte]
}

// Returns none if the frame is too short to have a counter.
pub fn Sender.counter_in(self, frame: [u8]) -> Counter? {
  claim (result is none) == (frame.size <= @counter_byte)
  claim if result is some(counter) { counter == @counter_half(frame[@counter_byte]) }

  byte = try frame.get(@counter_byte)
  match @counter_nibble {
    :low => Int(byte & 0x0f)
    :high => Int(byte >> 4)
  }
}

// The frame with its counter and its checksum set to 0, which leaves the data that it carries.
pub fn Sender.payload_of(self, frame: [u8]) -> List<u8> {
  require @counter_byte < frame.size
  claim result == @data_in(frame)

  var payload = copy frame
  payload[@counter_byte] &= match @counter_nibble {
    :low => 0xf0
    :high => 0x0f
  }

  if @checksum_byte < payload.size { payload[@checksum_byte] = 0 }
  payload
}

pub spec fn Sender.counter_half(self, byte: u8) -> Counter {
  if @counter_nibble is :low { Int(byte) % 16 } else { Int(byte) / 16 }
}

pub spec fn Sender.data_in(self, frame: [u8]) -> [u8] {
  range_list(0, frame.size).map(at => @data_at(at, frame.get(at) else 0))
}

spec fn Sender.data_at(self, at: Int, byte: u8) -> u8 {
  if at == @checksum_byte { return 0 }
  if at != @counter_byte { return byte }
  if @counter_nibble is :low { byte - byte % 16 } else { byte % 16 }
}

// Two payloads are identical exactly when their frames differ in nothing but counter and checksum.
pub proof fn payload_is_all_the_rest(sender: Sender, a: [u8], b: [u8]) {
  require sender.counter_byte < a.size, sender.counter_byte < b.size

  spec (byte_a, byte_b) = (a[sender.counter_byte], b[sender.counter_byte])
  claim (sender.payload_of(a) == sender.payload_of(b))
    == (a.size == b.size
      and if sender.counter_nibble is :low {
        byte_a / 16 == byte_b / 16
      } else {
        byte_a % 16 == byte_b % 16
      }
      and every at in 0..a.size {
        at == sender.checksum_byte or at == sender.counter_byte or a[at] == b[at]
      })
}
