// Checks a log's frames against a schema, one at a time and in order.
import ./counters { CounterFault, History }
import ./frame_rules
import ./log_lines { Frame }
import ./schema { fits, IgnoreEntry, Schema, Sender }
import ./silences { Watcher }
import ./tally { Column, Faults, FormatFault, SenderTally, Summary, Tally }
import ./timing { Pace, pace_of, TimingFault }

type Controller { layout: Sender, history: History, tally: Tally = Tally {} }
  claim @history.pace == pace_of(@layout)

pub type Checker {
  pub readonly schema: ProofOnly<Schema>,
  pub readonly checked: ProofOnly<List<Frame?>> = proof_only([]),
  pub readonly line_numbers: ProofOnly<List<Int>> = proof_only([]),
  pub readonly frames: Int = 0,
  pub readonly watcher: Watcher,
  total: Tally = Tally {},
  controllers: List<Controller>,
  positions: Map<Text, Size>,  // where each name is in `controllers`
  ignore: List<IgnoreEntry>,
}
  // Each frame is counted once in the total, and once for its sender if it has one.
  claim @frames == @total.counted()
  claim @frames
    == @controllers.sum(it => it.tally.counted())
      + @total.unreadable
      + @total.unknown_sender
      + @total.ignored
  claim every column: Column {
    @controllers.sum(it => it.tally.in_column(column))
      == if column is :unreadable | :unknown_sender | :ignored {
        0
      } else {
        @total.in_column(column)
      }
  }

  // All that the checker holds follows from the schema and the frames so far.
  claim @frames == @checked.size and @frames == @line_numbers.size
  claim @ignore == (@schema.ignore else [])
  claim @controllers.size == @schema.senders.size
  claim every name: Text {
    @positions.get(name) == @schema.senders.find_where(it => it.name == name)
  }
  claim every at, controller in @controllers { @positions.get(controller.layout.name) == some(at) }
  claim every at, controller in @controllers {
    controller.layout == @schema.senders[at]
      and controller.history.earlier == frame_rules.followed(controller.layout, @checked)
      and every column: Column {
        controller.tally.in_column(column)
          == frame_rules.count(@schema, @checked, column, only: controller.layout.name)
      }
  }
  claim every column: Column {
    @total.in_column(column) == frame_rules.count(@schema, @checked, column, only: none)
  }
  claim @watcher.layouts == @schema.senders
  claim @watcher.frames == @checked and @watcher.line_numbers == @line_numbers

pub fn Checker.new(schema: Schema) -> Checker {
  claim result.frames == 0 and result.schema == schema and result.checked.size == 0

  var positions = Map<Text, Size>()
  for at, sender in schema.senders { positions[sender.name] = at }
  controllers =
    schema.senders.map(layout => Controller { layout, history: History(pace_of(layout)) })
  Checker {
    schema: proof_only(schema),
    watcher: Watcher(schema.senders),
    controllers,
    positions,
    ignore: schema.ignore else [],
  }
}

// Checks and counts the log's next frame, which is none if it couldn't be read.
pub fn Checker.check(edit self, frame: Frame?, line_number: Int) -> Faults {
  claim @frames == old @frames + 1
  claim result == frame_rules.faults_of(@schema, old @checked, frame)
  claim @checked == old @checked + [frame] and @schema == old @schema
  claim @line_numbers == old @line_numbers + [line_number]

  @frames += 1
  faults = if frame is some(found) {
    position = @positions.get(found.sender)
    @watcher.hear(found, position, @frames, line_number)
    match position {
      some(at) => @controllers[at].check(found)
      none if @ignore.any(entry => fits(entry, found.sender)) => Faults { is_ignored: true }
      none => Faults { format: :unknown_sender }
    }
  } else {
    @watcher.pass_unreadable(line_number)
    Faults { format: :unreadable }
  }

  @total.add(faults)
  @checked = proof_only(@checked + [frame])
  @line_numbers = proof_only(@line_numbers + [line_number])
  faults
}

pub fn Checker.summary(self) -> Summary {
  claim result.total.counted() == @frames
  claim result.senders.sum(it => it.tally.counted())
      + result.total.unreadable
      + result.total.unknown_sender
      + result.total.ignored
    == @frames
  claim result.adds_up()
  claim frame_rules.is_tally_of(result, @schema, @checked)

  senders = List.filled_by(@controllers.size, at => SenderTally {
    name: @controllers[at].layout.name,
    tally: Tally { ..@controllers[at].tally, silences: @watcher.silence_count(at) },
  })

  Summary { total: Tally { ..@total, silences: senders.sum(it => it.tally.silences) }, senders }
}

fn Controller.check(edit self, frame: Frame) -> Faults {
  claim @tally.counted() == (old @tally).counted() + 1
  claim every column: Column {
    @tally.in_column(column) == (old @tally).in_column(column) + result.amount_in(column)
  }

  claim result == frame_rules.faults_by(@layout, old @history.earlier, frame)
  claim @history.earlier == frame_rules.with_frame(@layout, old @history.earlier, frame)

  var faults = Faults { format: format_fault(@layout, frame.bytes) }
  if @layout.counter_in(frame.bytes) is some(counter) {
    previous = @history.latest_time
    faults.counter = @history.follow(counter, @layout.payload_of(frame.bytes), frame.micros)
    if @history.pace is some(pace) and previous is some(time) {
      faults.timing = timing_fault(pace, frame.micros - time, faults.counter)
    }
  }

  @tally.add(faults)
  faults
}

fn timing_fault(pace: Pace, distance: Int, counter: CounterFault?) -> TimingFault? {
  periods = match counter {
    none | some(:stuck) => 1
    some(:gap(_, dropped)) => dropped + 1
    some(:replay) => return none
  }

  pace.fault_in(distance, periods)
}

// In a frame of the wrong length, there's no telling which byte was meant as the checksum.
fn format_fault(layout: Sender, bytes: [u8]) -> FormatFault? {
  claim (result is some(:wrong_length(_, _))) == (bytes.size != layout.length)

  // With an inverted sum among them, a sound frame's bytes add up to 255.
  claim (result is none) == (bytes.size == layout.length and bytes.sum() % 256 == 255)
  claim result == frame_rules.format_fault(layout, bytes)

  if bytes.size != layout.length {
    return :wrong_length(found: bytes.size, expected: layout.length)
  }

  (found, expected) = (bytes[layout.checksum_byte], layout.checksum_for(bytes))
  if found == expected { none } else { :bad_checksum(found, expected) }
}
