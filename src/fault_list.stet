// Says, byte for byte, what a report's list of faults has to be. None of this runs. The report's
// writer is proved to agree with it, so keep it apart from the writer's code.
import ./counters { CounterFault }
import ./frame_rules
import ./log_lines { Frame }
import ./schema { Schema, Sender }
import ./silences { Edge }
import ./tally { Faults, FormatFault }
import ./timing { TimingFault }

pub spec fn for_lines(schema: Schema, lines: [List<u8>]) -> [u8] {
  last = lines.last() else return []
  before = lines[..lines.size - 1]
  if not log_lines.counts_as_frame(last) { return for_lines(schema, before) }

  earlier = log_lines.frames_on(before, schema.is_timed())
  frame = log_lines.frame_on(last, schema.is_timed())
  faults = frame_rules.faults_of(schema, earlier, frame)
  for_lines(schema, before) + entries(earlier.size + 1, lines.size, frame, faults)
}

// These follow all the other faults.
pub spec fn for_silences(senders: [Sender], frames: [Frame?], line_numbers: [Int]) -> [u8] {
  last = senders.last() else return []
  for_silences(senders[..senders.size - 1], frames, line_numbers)
    + silence_entry(last, frames, line_numbers, :earliest)
    + silence_entry(last, frames, line_numbers, :latest)
}

pub spec fn silence_entry(
  layout: Sender,
  frames: [Frame?],
  line_numbers: [Int],
  edge: Edge,
) -> [u8] {
  length = frame_rules.silence(layout, frames, edge) else return []
  at = frame_rules.index_at(frames, edge, only: layout.name) else return []
  place_words(at + 1, line_numbers.get(at) else 0, frames[at])
    + (if edge is :earliest { ": silent for the first " } else { ": silent for the last " })
    + seconds(length)
    + "\n"
}

// A line for each of one frame's faults.
pub spec fn entries(frame_number: Int, line_number: Int, frame: Frame?, faults: Faults) -> [u8] {
  place = place_words(frame_number, line_number, frame)
  (if faults.format is some(fault) { place + ": " + format_words(fault) + "\n" } else { [] })
    + (if faults.counter is some(fault) { place + ": " + counter_words(fault) + "\n" } else { [] })
    + if faults.timing is some(fault) { place + ": " + timing_words(fault) + "\n" } else { [] }
}

spec fn place_words(frame_number: Int, line_number: Int, frame: Frame?) -> [u8] {
  "frame "
    + signed_decimal(frame_number)
    + ", line "
    + signed_decimal(line_number)
    + if frame is some(found) { ", time " + found.time + ", " + found.sender } else { "" }
}

pub spec fn format_words(fault: FormatFault) -> [u8] {
  match fault {
    :unreadable => "unreadable"
    :unknown_sender => "unknown sender"
    :wrong_length(found, expected) =>
      "wrong length, " + amount(found, "byte") + " instead of " + signed_decimal(expected)
    :bad_checksum(found, expected) =>
      "bad checksum, " + found.hex(2) + " instead of " + expected.hex(2)
  }
}

pub spec fn counter_words(fault: CounterFault) -> [u8] {
  match fault {
    :replay => "replay"
    :stuck => "stuck counter, repeated with a different payload"
    :gap(from, dropped) =>
      amount(dropped, "frame") + " dropped after counter " + signed_decimal(from)
  }
}

pub spec fn timing_words(fault: TimingFault) -> [u8] {
  match fault {
    :early(micros) => "early by " + seconds(micros)
    :late(micros) => "late by " + seconds(micros)
  }
}

pub spec fn seconds(micros: Int) -> [u8] {
  signed_decimal(micros / 1_000_000) + "." + zero_padded(micros % 1_000_000, 6) + " s"
}

spec fn amount(count: Int, noun: [u8]) -> [u8] {
  decimal_with_commas(count) + " " + noun + if count == 1 { "" } else { "s" }
}

// The list and the tally agree on whether the log has any faults.
pub proof fn is_empty_when_all_are_faultless(schema: Schema, lines: [List<u8>]) {
  spec frames = log_lines.frames_on(lines, schema.is_timed())
  spec faultless = frame_rules.faultless_count(schema, frames)
  claim faultless <= frames.size
    and (for_lines(schema, lines).size == 0) == (faultless == frames.size)
}
