// Turns a log into its report, a chunk at a time, since neither may fit in memory.
import streams
import unicode
import ./conformance { Checker }
import ./counters { CounterFault }
import ./log_lines { Frame }
import ./schema { Schema }
import ./tally { FormatFault, Summary, Tally }

const max_line_bytes = 65_536

pub unique type Writer { checker: Checker, lines: streams.LineReader }

pub fn Writer.new(schema: Schema) -> Writer {
  Writer { checker: Checker(schema), lines: streams.LineReader.new(max_line_bytes) }
}

pub fn heading(log_name: Str, schema_version: Int) -> Text {
  "Bus log conformance report\nLog: {log_name}\nSchema version: {schema_version}\n\nFaults\n"
}

// Takes the log's next bytes, and returns the report's lines about them.
pub fn Writer.add(edit self, take chunk: List<u8>) -> Text { @check_lines(chunk, is_last: false) }

// Returns the rest of the report, once the whole log has been added.
pub fn Writer.finish(edit self) -> Text {
  last_faults = @check_lines([], is_last: true)
  summary = @summary()
  none_found = if summary.total.ok == summary.total.frames() { "none\n" } else { "" }
  "{last_faults}{none_found}\nTally\n{tally_table(summary)}\nResult: {verdict(summary)}\n"
}

pub fn Writer.summary(self) -> Summary { @checker.summary() }

fn Writer.check_lines(edit self, take chunk: List<u8>, is_last: Bool) -> Text {
  var text = ""
  loop {
    has_line = @lines.next_from_buffer(edit chunk, is_last) catch too_long {
      check_frame(edit @checker, too_long.number, none, edit text)
      continue
    }

    if not has_line { return text }
    line = @lines.line()
    if log_lines.is_frame(line) {
      check_frame(edit @checker, @lines.number, log_lines.parse(line), edit text)
    }
  }
}

// Adds a line to `text` for each of the frame's faults.
fn check_frame(edit checker: Checker, line_number: Int, frame: Frame?, edit text: Text) {
  faults = checker.check(frame)
  if faults.format is none and faults.counter is none { return }

  var place = "frame {checker.frames}, line {line_number}"
  if frame is some(found) { place.add(", time {found.time}, {found.sender}") }
  if faults.format is some(fault) { text.add("{place}: {describe_format(fault)}\n") }
  if faults.counter is some(fault) { text.add("{place}: {describe_counter(fault)}\n") }
}

fn describe_format(fault: FormatFault) -> Text {
  match fault {
    :unreadable => "unreadable"
    :unknown_sender => "unknown sender"
    :wrong_length(found, expected) =>
      "wrong length, {found.with_noun("byte", "bytes")} instead of {expected}"
    :bad_checksum(found, expected) => "bad checksum, {found.hex(2)} instead of {expected.hex(2)}"
  }
}

fn describe_counter(fault: CounterFault) -> Text {
  match fault {
    :replay => "replay"
    :stuck => "stuck counter, repeated with a different payload"
    :gap(from, dropped) => "{dropped.with_noun("frame", "frames")} dropped after counter {from}"
  }
}

// The outcome in a few words. A log only conforms if every sender was heard from.
pub fn verdict(summary: Summary) -> Text {
  frames = summary.total.frames()
  counted = frames.with_noun("frame", "frames")
  silent = summary.senders.count(sender => sender.tally.frames() == 0)
  if frames == 0 { return "the log has no frames" }
  if summary.total.ok < frames {
    return "faults in {(frames - summary.total.ok).with_commas()} of {counted}"
  }

  if silent > 0 {
    return "no faults in {counted}, but {silent.with_noun("sender", "senders")} sent nothing"
  }

  "conforms, with no faults in {counted}"
}

// The tally as a line for each sender, for a mail's text, where a table's columns wouldn't line up.
pub fn sender_lines(summary: Summary) -> Text {
  var lines = summary.senders.map(sender => "{sender.name}: {in_words(sender.tally)}\n")
  others = from_no_sender(summary.total)
  if others.frames() > 0 { lines.push("(other): {in_words(others)}\n") }
  lines.join("")
}

fn in_words(tally: Tally) -> Text {
  if tally.frames() == 0 { return "sent nothing" }
  counts = [
    (tally.ok, "ok"),
    (tally.unreadable, "unreadable"),
    (tally.unknown_sender, "from an unknown sender"),
    (tally.wrong_length, "of the wrong length"),
    (tally.bad_checksum, "with a bad checksum"),
    (tally.replay, "replayed"),
    (tally.stuck_counter, "with a stuck counter"),
    (tally.after_gap, "after a gap"),
  ]

  listed = counts
    .filter(((count, _)) => count > 0)
    .map(((count, words)) => "{count.with_commas()} {words}")
  dropped = if tally.dropped > 0 { ", and {tally.dropped.with_commas()} dropped" } else { "" }
  "{tally.frames().with_noun("frame", "frames")} ({listed.join(", ")}){dropped}"
}

fn from_no_sender(total: Tally) -> Tally {
  Tally { unreadable: total.unreadable, unknown_sender: total.unknown_sender }
}

fn tally_table(summary: Summary) -> Text {
  Summary { total, senders } = summary
  var rows = [column_titles] + senders.map(sender => tally_row(sender.name, sender.tally))
  rows.append([tally_row("(other)", from_no_sender(total)), tally_row("(total)", total)])
  unicode.format_table(rows, List.filled_by(column_titles.size, i => if i == 0 {
    :left
  } else {
    :right
  }))
}

const column_titles: List<Text> = [
  "sender", "frames", "ok", "unreadable", "unknown", "length", "checksum", "replay", "stuck",
  "after-gap", "dropped",
]

fn tally_row(name: Str, tally: Tally) -> List<Text> {
  Tally {
    ok,
    unreadable,
    unknown_sender,
    wrong_length,
    bad_checksum,
    replay,
    stuck_counter,
    after_gap,
    dropped,
  } = tally

  counts = [
    tally.frames(),
    ok,
    unreadable,
    unknown_sender,
    wrong_length,
    bad_checksum,
    replay,
    stuck_counter,
    after_gap,
    dropped,
  ]
  ["{name}"] + counts.map(count => "{count}")
}
