// Checks a log's frames against a schema, one at a time and in order.
import ./counters { CounterFault, History }
import ./frame_rules
import ./log_lines { Frame, Micros }
import ./schema { fits, IgnoreEntry, Schema, Sender }
import ./silences { Edge, Ends, Place, Silence }
import ./tally { Column, Faults, FormatFault, SenderTally, Summary, Tally }
import ./timing { Pace, pace_of, TimingFault }

type Controller {
  layout: Sender,
  history: History,
  tally: Tally = Tally {},
  heard: Ends<Place> = Ends {},  // This is only kept if it has a period.
}
  claim @history.pace == pace_of(@layout)

pub type Checker {
  pub readonly schema: ProofOnly<Schema>,
  pub readonly checked: ProofOnly<List<Frame?>> = proof_only([]),
  pub readonly line_numbers: ProofOnly<List<Int>> = proof_only([]),
  pub readonly frames: Int = 0,
  times: Ends<Micros> = Ends {},  // of the readable frames
  total: Tally = Tally {},
  controllers: List<Controller>,
  positions: Map<Text, Size>,  // where each name is in `controllers`
  ignore: List<IgnoreEntry>,
}
  // Each frame is counted once in the total, and once for its sender if it has one.
  claim @frames == @total.counted()
  claim @frames
    == @controllers.sum(it => it.tally.counted())
      + @total.unreadable
      + @total.unknown_sender
      + @total.ignored
  claim every column: Column {
    @controllers.sum(it => it.tally.in_column(column))
      == if column is :unreadable | :unknown_sender | :ignored {
        0
      } else {
        @total.in_column(column)
      }
  }

  // All that the checker holds follows from the schema and the frames so far.
  claim @frames == @checked.size and @frames == @line_numbers.size
  claim @ignore == (@schema.ignore else [])
  claim @controllers.size == @schema.senders.size
  claim every name: Text {
    @positions.get(name) == @schema.senders.find_where(it => it.name == name)
  }
  claim every at, controller in @controllers { @positions.get(controller.layout.name) == some(at) }
  claim every at, controller in @controllers {
    controller.layout == @schema.senders[at]
      and controller.history.earlier == frame_rules.followed(controller.layout, @checked)
      and every column: Column {
        controller.tally.in_column(column)
          == frame_rules.count(@schema, @checked, column, only: controller.layout.name)
      }
  }
  claim every column: Column {
    @total.in_column(column) == frame_rules.count(@schema, @checked, column, only: none)
  }
  claim @times.earliest == frame_rules.time_at(@checked, :earliest, only: none)
  claim @times.latest == frame_rules.time_at(@checked, :latest, only: none)
  claim every controller in @controllers {
    silences.are_ends_of(controller.heard, controller.layout, @checked, @line_numbers)
  }

pub fn Checker.new(schema: Schema) -> Checker {
  claim result.frames == 0 and result.schema == schema and result.checked.size == 0

  var positions = Map<Text, Size>()
  for at, sender in schema.senders { positions[sender.name] = at }
  controllers =
    schema.senders.map(layout => Controller { layout, history: History(pace_of(layout)) })
  Checker { schema: proof_only(schema), controllers, positions, ignore: schema.ignore else [] }
}

// Checks and counts the log's next frame, which is none if it couldn't be read.
pub fn Checker.check(edit self, frame: Frame?, line_number: Int) -> Faults {
  claim @frames == old @frames + 1
  claim result == frame_rules.faults_of(@schema, old @checked, frame)
  claim @checked == old @checked + [frame] and @schema == old @schema
  claim @line_numbers == old @line_numbers + [line_number]

  proof silences.times_follow(@checked, frame)
  prove every controller in @controllers {
    if frame?.sender != some(controller.layout.name[..]) {
      silences.are_ends_of(
        controller.heard,
        controller.layout,
        @checked + [frame],
        @line_numbers + [line_number],
      )
    }
  } by {
    silences.others_change_no_ends(
      controller.heard, controller.layout, @checked, @line_numbers, frame, line_number,
    )
  }

  faults = match frame {
    none => Faults { format: :unreadable }
    some(found) => match @positions.get(found.sender) {
      none if @ignore.any(entry => fits(entry, found.sender)) => Faults { is_ignored: true }
      none => Faults { format: :unknown_sender }
      some(at) => {
        @controllers[at].hear(found, @frames + 1, line_number, @checked, @line_numbers)
        @controllers[at].check(found)
      }
    }
  }

  prove every controller in @controllers {
    silences.are_ends_of(
      controller.heard,
      controller.layout,
      @checked + [frame],
      @line_numbers + [line_number],
    )
  } by {
    cases frame?.sender == some(controller.layout.name[..])
  }

  if frame is some(found) { @times.see(found.micros, time => time) }
  @line_numbers = proof_only(@line_numbers + [line_number])
  @checked = proof_only(@checked + [frame])
  @frames += 1
  @total.add(faults)
  faults
}

// The silence of the schema's sender at this position, if the log ends here.
pub fn Checker.silence(self, at: Size, edge: Edge) -> Silence? {
  proved require at < @schema.senders.size
  spec layout = @schema.senders[at]
  claim result?.micros == frame_rules.silence(layout, @checked, edge)
  claim if result is some(found) {
    silences.is_place_of(found.place, edge, layout.name, @checked, @line_numbers)
  }

  @controllers[at].silence(@times, edge)
}

pub fn Checker.summary(self) -> Summary {
  claim result.total.counted() == @frames
  claim result.senders.sum(it => it.tally.counted())
      + result.total.unreadable
      + result.total.unknown_sender
      + result.total.ignored
    == @frames
  claim result.adds_up()
  claim frame_rules.is_tally_of(result, @schema, @checked)

  senders = @controllers.map(it => SenderTally {
    name: it.layout.name,
    tally: Tally { ..it.tally, silences: it.silence_count(@times) },
  })

  Summary { total: Tally { ..@total, silences: senders.sum(it => it.tally.silences) }, senders }
}

fn Controller.hear(
  edit self,
  frame: Frame,
  frame_number: Int,
  line_number: Int,
  before: ProofOnly<List<Frame?>>,
  line_numbers: ProofOnly<List<Int>>,
) {
  proved require frame.sender == @layout.name
    and frame_number == before.size + 1
    and line_numbers.size == before.size
  proved require silences.are_ends_of(@heard, @layout, before, line_numbers)
  claim silences.are_ends_of(@heard, @layout, before + [some(frame)], line_numbers + [line_number])

  if @layout.period_ms is none { return }
  place = Place { frame_number, line_number, time: frame.time, micros: frame.micros }
  @heard.see(place, it => it.micros)
}

fn Controller.silence(self, log: Ends<Micros>, edge: Edge) -> Silence? {
  silences.find(try @history.pace, @heard, log, edge)
}

fn Controller.silence_count(self, log: Ends<Micros>) -> Int {
  Int(@silence(log, :earliest) is not none) + Int(@silence(log, :latest) is not none)
}

fn Controller.check(edit self, frame: Frame) -> Faults {
  claim @tally.counted() == (old @tally).counted() + 1
  claim every column: Column {
    @tally.in_column(column) == (old @tally).in_column(column) + result.amount_in(column)
  }

  claim result.format == format_fault(@layout, frame.bytes)
  claim result == frame_rules.faults_by(@layout, old @history.earlier, frame)
  claim @history.earlier == frame_rules.with_frame(@layout, old @history.earlier, frame)

  var faults = Faults { format: format_fault(@layout, frame.bytes) }
  if @layout.counter_in(frame.bytes) is some(counter) {
    previous = @history.latest_time
    faults.counter = @history.follow(counter, @layout.payload_of(frame.bytes), frame.micros)
    if @history.pace is some(pace) and previous is some(time) {
      faults.timing = timing_fault(pace, frame.micros - time, faults.counter)
    }
  }

  @tally.add(faults)
  faults
}

fn timing_fault(pace: Pace, distance: Int, counter: CounterFault?) -> TimingFault? {
  periods = match counter {
    none | some(:stuck) => 1
    some(:gap(_, dropped)) => dropped + 1
    some(:replay) => return none
  }

  pace.fault_in(distance, periods)
}

// In a frame of the wrong length, there's no telling which byte was meant as the checksum.
fn format_fault(layout: Sender, bytes: [u8]) -> FormatFault? {
  claim (result is some(:wrong_length(_, _))) == (bytes.size != layout.length)

  // With an inverted sum among them, a sound frame's bytes add up to 255.
  claim (result is none) == (bytes.size == layout.length and bytes.sum() % 256 == 255)
  claim result is none | some(:wrong_length(_, _)) | some(:bad_checksum(_, _))
  claim result == frame_rules.format_fault(layout, bytes)

  if bytes.size != layout.length {
    return :wrong_length(found: bytes.size, expected: layout.length)
  }

  (found, expected) = (bytes[layout.checksum_byte], layout.checksum_for(bytes))
  if found == expected { none } else { :bad_checksum(found, expected) }
}
