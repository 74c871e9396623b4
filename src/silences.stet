// Finds a sender's silences at the start and the end of a log, which no distance between two of its
// frames would show.
import ./frame_rules
import ./log_lines { Frame, Micros }
import ./schema { Sender }
import ./timing { Pace }

// The two ends of a log go by time, and not by the order of its lines. A report names them as in
// "silent for the first 0.500000 s".
pub table Edge | word_in_report: Str {
  earliest     | "first"
  latest       | "last"
}

// Where a frame is in the log. The report repeats `time` as it was written.
pub data Place { frame_number: Int, line_number: Int, time: Text, micros: Micros }

// `place` is the sender's earliest or latest frame, and `micros` is how far that is from the log's.
pub data Silence { place: Place, micros: Int }

// The earliest and the latest of the things seen so far. Of those at the same time, `earliest` is
// the one that was seen first, and `latest` is the one that was seen last.
pub data Ends<T: Copy> { earliest: T? = none, latest: T? = none }

pub fn Ends.see(edit self, take next: T, time_of: fn(T) -> Micros) {
  if not (@earliest is some(earliest) and time_of(earliest) <= time_of(next)) {
    @earliest = copy next
  }

  if not (@latest is some(latest) and time_of(latest) > time_of(next)) { @latest = next }
}

pub fn find(pace: Pace, sender: Ends<Place>, log: Ends<Micros>, edge: Edge) -> Silence? {
  silence = match edge {
    :earliest => {
      place = try sender.earliest
      Silence { place, micros: place.micros - try log.earliest }
    }
    :latest => {
      place = try sender.latest
      Silence { place, micros: (try log.latest) - place.micros }
    }
  }

  if silence.micros > pace.period + pace.tolerance { silence } else { none }
}

// Whether these are the places of the sender's earliest and latest frames, if it has a period.
pub spec fn are_ends_of(
  heard: Ends<Place>,
  layout: Sender,
  frames: [Frame?],
  line_numbers: [Int],
) -> Bool {
  opaque

  layout.period_ms is none
    or is_place_of(heard.earliest, :earliest, layout.name, frames, line_numbers)
      and is_place_of(heard.latest, :latest, layout.name, frames, line_numbers)
}

pub spec fn is_place_of(
  place: Place?,
  edge: Edge,
  sender: Str,
  frames: [Frame?],
  line_numbers: [Int],
) -> Bool {
  at = frame_rules.index_at(frames, edge, only: sender) else return place is none
  (some(found), some(frame)) = (place, frames[at]) else return false
  found.frame_number == at + 1
    and line_numbers.get(at) == some(found.line_number)
    and frame.sender == sender
    and frame.time == found.time
    and frame.micros == found.micros
}

pub proof fn others_change_no_ends(
  heard: Ends<Place>,
  layout: Sender,
  frames: [Frame?],
  line_numbers: [Int],
  next: Frame?,
  line_number: Int,
) {
  require are_ends_of(heard, layout, frames, line_numbers)
  claim if next?.sender != some(layout.name[..]) {
    are_ends_of(heard, layout, frames + [next], line_numbers + [line_number])
  }
}

pub proof fn times_follow(frames: [Frame?], next: Frame?) {
  spec (earliest, latest) = (
    frame_rules.time_at(frames, :earliest, only: none),
    frame_rules.time_at(frames, :latest, only: none),
  )
  claim frame_rules.time_at(frames + [next], :earliest, only: none)
    == if next is some(it) { some(min(earliest else it.micros, it.micros)) } else { earliest }
  claim frame_rules.time_at(frames + [next], :latest, only: none)
    == if next is some(it) { some(max(latest else it.micros, it.micros)) } else { latest }
}
