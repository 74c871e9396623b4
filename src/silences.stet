// Finds a sender's silences at the start and the end of a log, which no distance between two of its
// frames would show.
import ./log_lines { Micros }
import ./timing { Pace }

pub type Edge = first | last

// Where a frame is in the log. The report repeats `time` as it was written.
pub data Place { frame_number: Int, line_number: Int, time: Text, micros: Micros }

// `place` is the sender's first or last frame, and `micros` is how far that is from the log's.
pub data Silence { place: Place, micros: Int }

// The first and the last of the things seen so far.
pub data Ends<T: Copy> { first: T? = none, last: T? = none }

pub fn Ends.see(edit self, take latest: T) {
  if @first is none { @first = copy latest }
  @last = latest
}

pub fn find(pace: Pace, sender: Ends<Place>, log: Ends<Micros>, edge: Edge) -> Silence? {
  silence = match edge {
    :first => {
      place = try sender.first
      Silence { place, micros: place.micros - try log.first }
    }
    :last => {
      place = try sender.last
      Silence { place, micros: (try log.last) - place.micros }
    }
  }

  if silence.micros > pace.period + pace.tolerance { silence } else { none }
}
