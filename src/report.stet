// Turns a log into its report, a chunk at a time, since neither may fit in memory.
import ./conformance { Checker }
import ./counters { CounterFault }
import ./fault_list
import ./frame_rules
import ./log_lines { Frame, Line }
import ./schema { Schema }
import ./silences { Edge, Silence }
import ./tally { FormatFault, Summary }
import ./tally_table { Columns }
import ./timing { TimingFault }
import ./wording

pub unique type Writer {
  pub readonly log: ProofOnly<List<u8>> = proof_only([]),
  pub readonly ended_lines: ProofOnly<List<List<u8>>> = proof_only([]),
  pub readonly checker: Checker,
  pub readonly is_timed: Bool,
  columns: Columns,
  line_number: Int = 1,
  line: Line,
}
  // However the log was cut into chunks, the checker has had each of its frames once, in order.
  claim @log.parts('\n') == @ended_lines + [@line.whole]
  claim @checker.checked == log_lines.frames_on(@ended_lines, @is_timed)
  claim @checker.line_numbers == log_lines.line_numbers(@ended_lines)
  claim @line_number == @ended_lines.size + 1
  claim @is_timed == @checker.schema.is_timed()

// What the report has to list for the lines that have ended.
pub spec fn Writer.faults_so_far(self) -> [u8] {
  fault_list.for_lines(@checker.schema, @ended_lines)
}

// What it has to list after those, if the log ends there.
pub spec fn Writer.silences_so_far(self) -> [u8] {
  fault_list.for_silences(
    @checker.schema.senders,
    log_lines.frames_on(@ended_lines, @is_timed),
    log_lines.line_numbers(@ended_lines),
  )
}

pub fn Writer.new(schema: Schema) -> Writer {
  claim result.faults_so_far().size == 0
  claim result.log.size == 0 and result.checker.schema == schema

  Writer {
    checker: Checker(schema),
    is_timed: schema.has_periods(),
    columns: Columns(schema),
    line: Line(),
  }
}

pub fn heading(log_name: Str, schema_version: Int) -> Text {
  "Bus log conformance report\nLog: {log_name}\nSchema version: {schema_version}\n\nFaults\n"
}

// Takes the log's next bytes, and returns the report's lines about them.
pub fn Writer.add(edit self, chunk: [u8]) -> Text {
  claim @log == old @log + chunk and @checker.schema == old @checker.schema
  claim @faults_so_far() == (old self).faults_so_far() + result

  var text = "", rest = chunk
  while rest.find('\n') is some(end) {
    @extend_line(rest[..end])
    @end_line(edit text)
    rest = rest[end + 1..]
  }

  @extend_line(rest)
  text
}

// Returns the rest of the report, once the whole log has been added.
pub fn Writer.finish(edit self) -> Text {
  claim @ended_lines == (old @log).parts('\n') and @checker.schema == old @checker.schema
  claim ((old self).faults_so_far() + result).starts_with(
    or_none(@faults_so_far() + @silences_so_far()) + "\nTally\n"
  )

  var last_faults = ""
  @end_line(edit last_faults)
  proof fault_list.is_empty_when_all_are_faultless(@checker.schema, @ended_lines)
  summary = @summary()
  last_faults.add(list_silences(@checker, summary))
  is_faultless = summary.total.faulty_frames() == 0 and last_faults.is_empty()
  none_found = if is_faultless { "none\n" } else { "" }
  counts = tally_table.lay_out(summary, @columns)
  "{last_faults}{none_found}\nTally\n{counts}\nResult: {wording.verdict(summary)}\n"
}

spec fn or_none(list: [u8]) -> [u8] {
  if list.size == 0 { "none\n" } else { list }
}

pub fn Writer.summary(self) -> Summary {
  claim frame_rules.is_tally_of(
    result,
    @checker.schema,
    log_lines.frames_on(@ended_lines, @is_timed),
  )
  claim result.total.counted() == @ended_lines.count(line => log_lines.counts_as_frame(line))
  claim result.adds_up()

  @checker.summary()
}

fn Writer.extend_line(edit self, more: [u8]) {
  proved require not more.has('\n')
  claim @log == old @log + more and @ended_lines == old @ended_lines
  claim @checker.schema == old @checker.schema

  proof last_line_grows(@log, more)
  @line.extend(more)
  @log = proof_only(@log + more)
}

proof fn last_line_grows(log: [u8], more: [u8]) {
  require not more.has('\n')

  spec lines = log.parts('\n')
  claim (log + more).parts('\n') == lines[..lines.size - 1] + [lines[lines.size - 1] + more]
}

fn Writer.end_line(edit self, edit text: Text) {
  claim @log == old @log + ['\n'] and @ended_lines == (old @log).parts('\n')
  claim @checker.schema == old @checker.schema
  claim (old self).faults_so_far() + text[(old text).size..] == @faults_so_far()
    and text.starts_with(old text)

  proof parts_join(@log, '\n', [])
  if @line.is_frame() {
    check_frame(edit @checker, @line_number, @line.frame(@is_timed), edit text)
  }

  @log = proof_only(@log + ['\n'])
  @ended_lines = proof_only(@ended_lines + [@line.whole])
  @line_number += 1
  @line.clear()
}

// Adds a line to `text` for each of the frame's faults.
fn check_frame(edit checker: Checker, line_number: Int, frame: Frame?, edit text: Text) {
  spec before = old checker.checked
  claim checker.checked == before + [frame] and checker.schema == old checker.schema
  claim checker.line_numbers == old checker.line_numbers + [line_number]
  claim text
    == old text + fault_list.entries(
      before.size + 1,
      line_number,
      frame,
      frame_rules.faults_of(checker.schema, before, frame),
    )

  faults = checker.check(frame, line_number)
  if faults.format is none and faults.counter is none and faults.timing is none { return }

  var place = "frame {checker.frames}, line {line_number}"
  if frame is some(found) { place.add(", time {found.time}, {found.sender}") }
  if faults.format is some(fault) { text.add("{place}: {describe_format(fault)}\n") }
  if faults.counter is some(fault) { text.add("{place}: {describe_counter(fault)}\n") }
  if faults.timing is some(fault) { text.add("{place}: {describe_timing(fault)}\n") }
}

fn list_silences(checker: Checker, summary: Summary) -> Text {
  proved require frame_rules.is_tally_of(summary, checker.schema, checker.checked)
  claim result
    == fault_list.for_silences(checker.schema.senders, checker.checked, checker.line_numbers)

  var text = ""
  for at, sender in summary.senders {
    text.add(silence_line(checker, at, sender.name, :earliest))
    text.add(silence_line(checker, at, sender.name, :latest))
  }

  text
}

fn silence_line(checker: Checker, at: Size, sender: Str, edge: Edge) -> Text {
  proved require at < checker.schema.senders.size and checker.schema.senders[at].name == sender
  claim result == fault_list.silence_entry(
    checker.schema.senders[at],
    checker.checked,
    checker.line_numbers,
    edge,
  )

  Silence { place, micros } = checker.watcher.silence(at, edge) else return ""
  "frame {place.frame_number}, line {place.line_number}, time {place.time}, {sender}: "
    + "silent for the {edge.word_in_report} {in_seconds(micros)}\n"
}

fn describe_format(fault: FormatFault) -> Text {
  claim result == fault_list.format_words(fault)

  match fault {
    :unreadable => "unreadable"
    :unknown_sender => "unknown sender"
    :wrong_length(found, expected) =>
      "wrong length, {found.with_noun("byte", "bytes")} instead of {expected}"
    :bad_checksum(found, expected) => "bad checksum, {found.hex(2)} instead of {expected.hex(2)}"
  }
}

fn describe_counter(fault: CounterFault) -> Text {
  claim result == fault_list.counter_words(fault)

  match fault {
    :replay => "replay"
    :stuck => "stuck counter, repeated with a different payload"
    :gap(from, dropped) => "{dropped.with_noun("frame", "frames")} dropped after counter {from}"
  }
}

fn describe_timing(fault: TimingFault) -> Text {
  claim result == fault_list.timing_words(fault)

  match fault {
    :early(micros) => "early by {in_seconds(micros)}"
    :late(micros) => "late by {in_seconds(micros)}"
  }
}

fn in_seconds(micros: Int) -> Text {
  claim result == fault_list.seconds(micros)

  "{micros / 1_000_000}.{(micros % 1_000_000).zero_pad(6)} s"
}
