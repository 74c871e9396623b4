// What can be wrong with a frame, and the counts of those things.
import json { Json }
import ./counters { CounterFault }
import ./timing { TimingFault }

pub type FormatFault =
  | unreadable
  | unknown_sender
  | wrong_length(found: Int, expected: Int)
  | bad_checksum(found: u8, expected: u8)

// All that's wrong with one frame. An ignored one has no faults, but isn't ok, as it wasn't
// checked.
pub data Faults {
  format: FormatFault? = none,
  counter: CounterFault? = none,
  timing: TimingFault? = none,
  is_ignored: Bool = false,
}

pub data Tally {
  ok: Int = 0,
  unreadable: Int = 0,
  unknown_sender: Int = 0,
  wrong_length: Int = 0,
  bad_checksum: Int = 0,
  replay: Int = 0,
  stuck_counter: Int = 0,
  after_gap: Int = 0,
  early: Int = 0,
  late: Int = 0,
  ignored: Int = 0,
  dropped: Int = 0,   // These frames aren't in the log, so they're no part of `frames()`.
  silences: Int = 0,  // Nor are these, which are at the start or the end of the log.
}

pub Tally is Json

pub fn Tally.frames(self) -> Int {
  claim result == @counted()

  @ok
    + @unreadable
    + @unknown_sender
    + @wrong_length
    + @bad_checksum
    + @replay
    + @stuck_counter
    + @after_gap
    + @early
    + @late
    + @ignored
}

pub fn Tally.faulty_frames(self) -> Int { @frames() - @ok - @ignored }

pub spec fn Tally.counted(self) -> Int {
  [
    @ok,
    @unreadable,
    @unknown_sender,
    @wrong_length,
    @bad_checksum,
    @replay,
    @stuck_counter,
    @after_gap,
    @early,
    @late,
    @ignored,
  ].sum()
}

// The counts that a frame can add to, which is all of them but `silences`.
pub spec type Column =
  | ok
  | unreadable
  | unknown_sender
  | wrong_length
  | bad_checksum
  | replay
  | stuck_counter
  | after_gap
  | early
  | late
  | ignored
  | dropped

pub spec fn Tally.in_column(self, column: Column) -> Int {
  match column {
    :ok => @ok
    :unreadable => @unreadable
    :unknown_sender => @unknown_sender
    :wrong_length => @wrong_length
    :bad_checksum => @bad_checksum
    :replay => @replay
    :stuck_counter => @stuck_counter
    :after_gap => @after_gap
    :early => @early
    :late => @late
    :ignored => @ignored
    :dropped => @dropped
  }
}

// What a frame with these faults adds to a column.
pub spec fn Faults.amount_in(self, column: Column) -> Int {
  is_sound = @format is none
  is_faultless = is_sound and @counter is none and @timing is none
  match column {
    :ok => Int(is_faultless and not @is_ignored)
    :unreadable => Int(@format is some(:unreadable))
    :unknown_sender => Int(@format is some(:unknown_sender))
    :wrong_length => Int(@format is some(:wrong_length(_, _)))
    :bad_checksum => Int(@format is some(:bad_checksum(_, _)))
    :replay => Int(is_sound and @counter is some(:replay))
    :stuck_counter => Int(is_sound and @counter is some(:stuck))
    :after_gap => Int(is_sound and @counter is some(:gap(_, _)))
    :early => Int(is_sound and @counter is none and @timing is some(:early(_)))
    :late => Int(is_sound and @counter is none and @timing is some(:late(_)))
    :ignored => Int(is_faultless and @is_ignored)
    :dropped => if @counter is some(:gap(_, dropped)) { dropped } else { 0 }
  }
}

// Counts a frame once. If it has several faults, that's under the first of format, counter and
// timing.
pub fn Tally.add(edit self, faults: Faults) {
  claim @counted() == (old self).counted() + 1
  claim @ok == old @ok + Int(faults == Faults {})
  claim @dropped
    == old @dropped + if faults.counter is some(:gap(_, dropped)) { dropped } else { 0 }
  claim every column: Column {
    @in_column(column) == (old self).in_column(column) + faults.amount_in(column)
  }

  match (faults.format, faults.counter) {
    (some(:unreadable), _) => @unreadable += 1
    (some(:unknown_sender), _) => @unknown_sender += 1
    (some(:wrong_length(_, _)), _) => @wrong_length += 1
    (some(:bad_checksum(_, _)), _) => @bad_checksum += 1
    (none, some(:replay)) => @replay += 1
    (none, some(:stuck)) => @stuck_counter += 1
    (none, some(:gap(_, _))) => @after_gap += 1
    (none, none) => match faults.timing {
      some(:early(_)) => @early += 1
      some(:late(_)) => @late += 1
      none if faults.is_ignored => @ignored += 1
      none => @ok += 1
    }
  }

  if faults.counter is some(:gap(_, dropped)) { @dropped += dropped }
}

pub data SenderTally { name: Text, tally: Tally = Tally {} }

// `senders` has each of the schema's senders. `total` also counts the frames from none of them.
pub data Summary { total: Tally, senders: List<SenderTally> }
pub Summary is Json

// The frames that are from none of the schema's senders.
pub fn Summary.others(self) -> Tally {
  Tally {
    unreadable: @total.unreadable,
    unknown_sender: @total.unknown_sender,
    ignored: @total.ignored,
  }
}

// A frame that's unreadable, from an unknown sender or ignored is in no sender's tally. In each
// other column, the total is the sum of the senders'.
pub spec fn Summary.adds_up(self) -> Bool {
  @senders.sum(it => it.tally.silences) == @total.silences and every column: Column {
    @senders.sum(it => it.tally.in_column(column))
      == if column is :unreadable | :unknown_sender | :ignored {
        0
      } else {
        @total.in_column(column)
      }
  }
}
