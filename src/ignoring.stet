// Proves what an ignore list may and may not do to a report. It's worded without the rule for which
// frames are ignored, so that a mistake there can't hide. None of this runs.
import ./fault_list
import ./frame_rules
import ./log_lines { Frame }
import ./schema { Schema }
import ./tally { Column, Faults }

// A listed stranger's frame adds nothing to the list of faults, and is only counted as ignored.
pub proof fn listed_stranger_is_never_a_fault(
  schema: Schema,
  lines: [List<u8>],
  line: List<u8>,
  frame: Frame,
  start: [u8],
  ending: [u8],
) {
  require log_lines.frame_on(line, schema.is_timed()) == some(frame)
  require every sender in schema.senders { sender.name != frame.sender }
  require frame.sender == start + ending
  require any entry in (schema.ignore else []) { entry == frame.sender or entry == start + "*" }

  spec before = log_lines.frames_on(lines, schema.is_timed())
  claim fault_list.for_lines(schema, lines + [line]) == fault_list.for_lines(schema, lines)
  claim every column: Column {
    frame_rules.count(schema, before + [some(frame)], column, only: none)
      == frame_rules.count(schema, before, column, only: none) + Int(column is :ignored)
  }
}

// Whatever is on the list, the only fault that it can take away is "unknown sender".
pub proof fn list_hides_no_other_fault(schema: Schema, before: [Frame?], frame: Frame?) {
  spec with_list = frame_rules.faults_of(schema, before, frame)
  spec without = frame_rules.faults_of(Schema { ..schema, ignore: none }, before, frame)
  claim with_list == without
    or without == Faults { format: :unknown_sender } and with_list == Faults { is_ignored: true }
}

pub proof fn empty_list_ignores_nothing(schema: Schema, frames: [Frame?]) {
  require (schema.ignore else []).size == 0
  claim frame_rules.count(schema, frames, :ignored, only: none) == 0
}
