// What can be wrong with a frame, and the counts of those things.
import json { Json }
import ./counters { CounterFault }

pub type FormatFault =
  | unreadable
  | unknown_sender
  | wrong_length(found: Int, expected: Int)
  | bad_checksum(found: u8, expected: u8)

// All that's wrong with one frame.
pub data Faults { format: FormatFault? = none, counter: CounterFault? = none }

pub data Tally {
  ok: Int = 0,
  unreadable: Int = 0,
  unknown_sender: Int = 0,
  wrong_length: Int = 0,
  bad_checksum: Int = 0,
  replay: Int = 0,
  stuck_counter: Int = 0,
  after_gap: Int = 0,
  dropped: Int = 0,  // These frames aren't in the log, so they're no part of `frames()`.
}

pub Tally is Json

pub fn Tally.frames(self) -> Int {
  claim result == @counted()

  @ok
    + @unreadable
    + @unknown_sender
    + @wrong_length
    + @bad_checksum
    + @replay
    + @stuck_counter
    + @after_gap
}

pub spec fn Tally.counted(self) -> Int {
  [
    @ok,
    @unreadable,
    @unknown_sender,
    @wrong_length,
    @bad_checksum,
    @replay,
    @stuck_counter,
    @after_gap,
  ].sum()
}

// Counts a frame once. If it has two faults, that's under the one in its format.
pub fn Tally.add(edit self, faults: Faults) {
  claim @counted() == (old self).counted() + 1
  claim @ok == old @ok + if faults.format is none and faults.counter is none { 1 } else { 0 }
  claim @dropped
    == old @dropped + if faults.counter is some(:gap(_, dropped)) { dropped } else { 0 }

  match (faults.format, faults.counter) {
    (some(:unreadable), _) => @unreadable += 1
    (some(:unknown_sender), _) => @unknown_sender += 1
    (some(:wrong_length(_, _)), _) => @wrong_length += 1
    (some(:bad_checksum(_, _)), _) => @bad_checksum += 1
    (none, some(:replay)) => @replay += 1
    (none, some(:stuck)) => @stuck_counter += 1
    (none, some(:gap(_, _))) => @after_gap += 1
    (none, none) => @ok += 1
  }

  if faults.counter is some(:gap(_, dropped)) { @dropped += dropped }
}

pub data SenderTally { name: Text, tally: Tally = Tally {} }

// `senders` has each of the schema's senders. `total` also counts the frames from none of them.
pub data Summary { total: Tally, senders: List<SenderTally> }
pub Summary is Json
