// Says what a log's faults and tally have to be, given its frames. None of this runs. The checker
// is proved to agree with it, so keep it apart from the checker's code.
import ./counters { CounterFault, Sent }
import ./log_lines { Frame, Micros }
import ./schema { Schema, Sender }
import ./silences { Edge }
import ./tally { Column, Faults, FormatFault, Summary }
import ./timing { pace_of, TimingFault }

// The faults of a frame that comes after `before`. A frame that couldn't be read is none.
pub spec fn faults_of(schema: Schema, before: [Frame?], frame: Frame?) -> Faults {
  found = frame else return Faults { format: :unreadable }
  if is_ignored(schema, found.sender) { return Faults { is_ignored: true } }
  at = schema.senders.find_where(it => it.name == found.sender)
    else return Faults { format: :unknown_sender }
  faults_by(schema.senders[at], followed(schema.senders[at], before), found)
}

// The schema's own senders are checked, whatever its list says.
pub spec fn is_ignored(schema: Schema, name: Str) -> Bool {
  (every sender in schema.senders { sender.name != name })
    and any entry in (schema.ignore else []) { stands_for(entry, name) }
}

spec fn stands_for(entry: [u8], name: [u8]) -> Bool {
  if entry.last() != some('*') { return name == entry }
  name.size >= entry.size - 1 and name[..entry.size - 1] == entry[..entry.size - 1]
}

pub spec fn faults_by(layout: Sender, earlier: [Sent], frame: Frame) -> Faults {
  format = format_fault(layout, frame.bytes)
  sent = as_sent(layout, frame) else return Faults { format }
  counter = counters.fault_after(pace_of(layout), earlier, sent)
  Faults { format, counter, timing: timing_fault(layout, earlier, sent, counter) }
}

// A frame is due one period on for each step, or one period on if its counter is stuck.
pub spec fn timing_fault(
  layout: Sender,
  earlier: [Sent],
  next: Sent,
  counter: CounterFault?,
) -> TimingFault? {
  (pace, last) = (try pace_of(layout), try earlier.last())
  if counter is some(:replay) { return none }
  steps = if counter is some(:gap(_, dropped)) { dropped + 1 } else { 1 }
  due = last.time + steps * pace.period
  if (next.time - due).abs() <= pace.tolerance { return none }
  if next.time < due { :early(due - next.time) } else { :late(next.time - due) }
}

pub spec fn format_fault(layout: Sender, bytes: [u8]) -> FormatFault? {
  if bytes.size != layout.length {
    return :wrong_length(found: bytes.size, expected: layout.length)
  }

  found = bytes[layout.checksum_byte]
  expected = u8(255 - (bytes.sum() - found) % 256)
  if found == expected { none } else { :bad_checksum(found, expected) }
}

// The frames that this sender's next counter is judged by. Other senders' are no part of them.
pub spec fn followed(layout: Sender, frames: [Frame?]) -> [Sent] {
  if frames.size == 0 { return [] }
  earlier = followed(layout, frames[..frames.size - 1])
  if frames[frames.size - 1] is some(last) and last.sender == layout.name {
    with_frame(layout, earlier, last)
  } else {
    earlier
  }
}

// A replay is passed over, and so is a frame that's too short to have a counter.
pub spec fn with_frame(layout: Sender, earlier: [Sent], frame: Frame) -> [Sent] {
  sent = as_sent(layout, frame) else return earlier
  fault = counters.fault_after(pace_of(layout), earlier, sent)
  if fault is some(:replay) { earlier } else { earlier + [sent] }
}

spec fn as_sent(layout: Sender, frame: Frame) -> Sent? {
  byte = frame.bytes.get(layout.counter_byte) else return none
  Sent {
    counter: layout.counter_half(byte),
    payload: layout.data_in(frame.bytes),
    time: frame.micros,
  }
}

// What these frames add to a column, or just those of them that are from one sender.
pub spec fn count(schema: Schema, frames: [Frame?], column: Column, only: Str?) -> Int {
  if frames.size == 0 { return 0 }
  (before, last) = (frames[..frames.size - 1], frames[frames.size - 1])
  is_counted = only is none or last?.sender == only
  count(schema, before, column, only)
    + if is_counted { faults_of(schema, before, last).amount_in(column) } else { 0 }
}

pub spec fn faultless_count(schema: Schema, frames: [Frame?]) -> Int {
  count(schema, frames, :ok, only: none) + count(schema, frames, :ignored, only: none)
}

// The index of the earliest or the latest frame that's readable, or else of those from one sender.
// Among equal times, the earliest is the first in the file, and the latest is the last.
pub spec fn index_at(frames: [Frame?], edge: Edge, only: Str?) -> Int? {
  claim if result is some(at) { 0 <= at < frames.size and frames[at] is not none }

  if frames.size == 0 { return none }
  so_far = index_at(frames[..frames.size - 1], edge, only)
  next = frames[frames.size - 1] else return so_far
  if only is some(sender) and sender != next.sender { return so_far }
  at = so_far else return frames.size - 1
  held = frames[at] else return frames.size - 1
  is_further = if edge is :earliest {
    next.micros < held.micros
  } else {
    next.micros >= held.micros
  }

  if is_further { frames.size - 1 } else { so_far }
}

pub spec fn time_at(frames: [Frame?], edge: Edge, only: Str?) -> Micros? {
  frames[try index_at(frames, edge, only)]?.micros
}

// How long a sender went unheard at one end of the log, if that's too long.
pub spec fn silence(layout: Sender, frames: [Frame?], edge: Edge) -> Int? {
  pace = try pace_of(layout)
  own = try time_at(frames, edge, only: layout.name)
  log = try time_at(frames, edge, only: none)
  length = if edge is :earliest { own - log } else { log - own }
  if length > pace.period + pace.tolerance { length } else { none }
}

pub spec fn silence_count(layout: Sender, frames: [Frame?]) -> Int {
  Int(silence(layout, frames, :earliest) is not none)
    + Int(silence(layout, frames, :latest) is not none)
}

pub spec fn is_tally_of(summary: Summary, schema: Schema, frames: [Frame?]) -> Bool {
  summary.senders.size == schema.senders.size
    and (every at, sender in summary.senders {
      sender.name == schema.senders[at].name
        and sender.tally.silences == silence_count(schema.senders[at], frames)
    })
    and summary.total.silences == summary.senders.sum(it => it.tally.silences)
    and every column: Column {
      summary.total.in_column(column) == count(schema, frames, column, only: none)
        and every sender in summary.senders {
          sender.tally.in_column(column) == count(schema, frames, column, only: sender.name)
        }
    }
}

// SPEC.md's rules for two frames from one sender, whatever the rest of the bus sends between them.
pub proof fn two_frames_of_a_sender(
  schema: Schema,
  layout: Sender,
  before: [Frame?],
  first: Frame,
  between: [Frame?],
  second: Frame,
) {
  require schema.senders.has(layout)
    and first.sender == layout.name
    and second.sender == layout.name
  require first.bytes.size > layout.counter_byte and second.bytes.size > layout.counter_byte
  require every other in between { other?.sender != some(first.sender) }

  spec fault = faults_of(schema, before + [some(first)] + between, second).counter
  spec (from, to) = (
    layout.counter_half(first.bytes[layout.counter_byte]),
    layout.counter_half(second.bytes[layout.counter_byte]),
  )
  spec is_copy = from == to and layout.data_in(first.bytes) == layout.data_in(second.bytes)
  spec is_judged_by_first = faults_of(schema, before, first).counter is not some(:replay)
  claim if is_copy and (is_judged_by_first or layout.period_ms is none) { fault is some(:replay) }

  claim if is_judged_by_first and layout.period_ms is none {
    every k in 1..9 {
      if to == (from + k) % 16 { is_steps_on(fault, k) }
    }
  }

  // When the clock and the counter agree on a gap, every lost frame is counted, whatever the data.
  spec distance = second.micros - first.micros
  claim if is_judged_by_first and not is_copy and layout.period_ms is some(period_ms) {
    every k in 1..=86_400_000 {
      if to == (from + k) % 16
          and -period_ms * 500 <= distance - k * period_ms * 1000 < period_ms * 500
          and distance <= 24 * 3600 * 1_000_000 {
        is_steps_on(fault, k)
      }
    }
  }

  others_are_passed_over(layout, before + [some(first)], between)
  is_judged_by_own_layout(schema, layout, before, first)
  is_judged_by_own_layout(schema, layout, before + [some(first)] + between, second)
  if layout.period_ms is some(period_ms) and pace_of(layout) is some(pace) {
    prove every k in 1..=86_400_000 {
      if -period_ms * 500 <= distance - k * period_ms * 1000 < period_ms * 500
          and distance <= 24 * 3600 * 1_000_000 {
        pace.whole_periods(distance) == some(k)
      }
    }
  }
}

proof fn is_judged_by_own_layout(schema: Schema, layout: Sender, before: [Frame?], frame: Frame) {
  require schema.senders.has(layout) and frame.sender == layout.name
  claim faults_of(schema, before, frame) == faults_by(layout, followed(layout, before), frame)
}

spec fn is_steps_on(fault: CounterFault?, k: Int) -> Bool {
  if k == 1 { fault is none } else { fault is some(:gap(_, dropped)) and dropped == k - 1 }
}

proof fn others_are_passed_over(layout: Sender, before: [Frame?], others: [Frame?]) {
  require every other in others { not (other is some(frame) and frame.sender == layout.name) }
  claim followed(layout, before + others) == followed(layout, before)
}
