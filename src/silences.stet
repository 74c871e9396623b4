// Finds a sender's silences at the start and the end of a log, which no distance between two of its
// frames would show.
import ./frame_rules
import ./log_lines { Frame, Micros }
import ./schema { Sender }
import ./timing { Pace, pace_of }

// The two ends of a log go by time, and not by the order of its lines. A report names them as in
// "silent for the first 0.500000 s".
pub table Edge | word_in_report: Str {
  earliest     | "first"
  latest       | "last"
}

// Where a frame is in the log. The report repeats `time` as it was written.
pub data Place { frame_number: Int, line_number: Int, time: Text, micros: Micros }

// `place` is the sender's earliest or latest frame, and `micros` is how far that is from the log's.
pub data Silence { place: Place, micros: Int }

// The earliest and the latest of the things seen so far. Of those at the same time, `earliest` is
// the one that was seen first, and `latest` is the one that was seen last.
data Ends<T: Copy> { earliest: T? = none, latest: T? = none }

fn Ends.see(edit self, take next: T, time_of: fn(T) -> Micros) {
  if not (@earliest is some(earliest) and time_of(earliest) <= time_of(next)) {
    @earliest = copy next
  }

  if not (@latest is some(latest) and time_of(latest) > time_of(next)) { @latest = next }
}

// `heard` is only kept for a sender that has a period.
data Watched { pace: Pace?, heard: Ends<Place> = Ends {} }

// Keeps the ends of a log, and of each sender's frames in it.
pub type Watcher {
  pub readonly layouts: ProofOnly<List<Sender>>,
  pub readonly frames: ProofOnly<List<Frame?>> = proof_only([]),
  pub readonly line_numbers: ProofOnly<List<Int>> = proof_only([]),
  times: Ends<Micros> = Ends {},  // of the readable frames
  senders: List<Watched>,
}
  claim @frames.size == @line_numbers.size and @senders.size == @layouts.size
  claim @times.earliest == frame_rules.time_at(@frames, :earliest, only: none)
  claim @times.latest == frame_rules.time_at(@frames, :latest, only: none)
  claim every at, sender in @senders {
    sender.pace == pace_of(@layouts[at])
      and are_ends_of(sender.heard, @layouts[at], @frames, @line_numbers)
  }

pub fn Watcher.new(layouts: List<Sender>) -> Watcher {
  claim result.layouts == layouts and result.frames.size == 0

  senders = layouts.map(layout => Watched { pace: pace_of(layout) })
  Watcher { layouts: proof_only(layouts), senders }
}

// Takes the log's next frame. `position` is where its sender is in the schema, if it's there.
pub fn Watcher.hear(edit self, frame: Frame, position: Size?, frame_number: Int, line_number: Int) {
  proved require frame_number == @frames.size + 1
  proved require if position is some(at) { at < @layouts.size }
  proved require every at, layout in @layouts {
    (position == some(at)) == (frame.sender == layout.name)
  }

  claim @frames == old @frames + [some(frame)] and @layouts == old @layouts
  claim @line_numbers == old @line_numbers + [line_number]

  @times.see(frame.micros, time => time)
  if position is some(at) and @senders[at].pace is not none {
    place = Place { frame_number, line_number, time: frame.time, micros: frame.micros }
    @senders[at].heard.see(place, it => it.micros)
  }

  @frames = proof_only(@frames + [some(frame)])
  @line_numbers = proof_only(@line_numbers + [line_number])
}

// An unreadable frame has no time, so it moves none of the ends.
pub fn Watcher.pass_unreadable(edit self, line_number: Int) {
  claim @frames == old @frames + [none] and @layouts == old @layouts
  claim @line_numbers == old @line_numbers + [line_number]

  @frames = proof_only(@frames + [none])
  @line_numbers = proof_only(@line_numbers + [line_number])
}

// The silence of the schema's sender at this position, if the log ends here.
pub fn Watcher.silence(self, at: Size, edge: Edge) -> Silence? {
  proved require at < @layouts.size
  claim result?.micros == frame_rules.silence(@layouts[at], @frames, edge)
  claim if result is some(found) {
    is_place_of(found.place, edge, @layouts[at].name, @frames, @line_numbers)
  }

  sender = @senders[at]
  pace = try sender.pace
  silence = match edge {
    :earliest => {
      place = try sender.heard.earliest
      Silence { place, micros: place.micros - try @times.earliest }
    }
    :latest => {
      place = try sender.heard.latest
      Silence { place, micros: (try @times.latest) - place.micros }
    }
  }

  if silence.micros > pace.period + pace.tolerance { silence } else { none }
}

pub fn Watcher.silence_count(self, at: Size) -> Int {
  proved require at < @layouts.size
  claim result == frame_rules.silence_count(@layouts[at], @frames)

  Int(@silence(at, :earliest) is not none) + Int(@silence(at, :latest) is not none)
}

// Whether these are the places of the sender's earliest and latest frames, if it has a period.
spec fn are_ends_of(
  heard: Ends<Place>,
  layout: Sender,
  frames: [Frame?],
  line_numbers: [Int],
) -> Bool {
  opaque

  layout.period_ms is none
    or is_place_of(heard.earliest, :earliest, layout.name, frames, line_numbers)
      and is_place_of(heard.latest, :latest, layout.name, frames, line_numbers)
}

pub spec fn is_place_of(
  place: Place?,
  edge: Edge,
  sender: Str,
  frames: [Frame?],
  line_numbers: [Int],
) -> Bool {
  at = frame_rules.index_at(frames, edge, only: sender) else return place is none
  (some(found), some(frame)) = (place, frames[at]) else return false
  found.frame_number == at + 1
    and line_numbers.get(at) == some(found.line_number)
    and frame.sender == sender
    and frame.time == found.time
    and frame.micros == found.micros
}
