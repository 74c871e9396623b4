// Proves that a log never conforms if a sender with a period goes unheard for too long. It's worded
// without the rules for timing and silence, so that a mistake there can't hide. None of this runs.
import ./frame_rules
import ./log_lines { Frame }
import ./schema { Schema, Sender }
import ./silences { Edge }
import ./tally { Column, Summary }
import ./wording

// The time of each of a sender's frames, in order.
spec fn times_of(sender: Str, frames: [Frame?]) -> [Int] {
  if frames.size == 0 { return [] }
  before = times_of(sender, frames[..frames.size - 1])
  if frames[frames.size - 1] is some(last) and last.sender == sender {
    before + [last.micros]
  } else {
    before
  }
}

// Whether a wait in microseconds is within the sender's period plus its tolerance.
spec fn may_wait(layout: Sender, wait: Int) -> Bool {
  period_ms = layout.period_ms else return true
  wait * 100 <= period_ms * 1000 * (100 + (layout.tolerance_percent else 10))
}

pub proof fn conforming_log_has_no_long_wait(
  schema: Schema,
  frames: [Frame?],
  summary: Summary,
  at: Int,
) {
  // `Writer.summary` claims both of these.
  require frame_rules.is_tally_of(summary, schema, frames)
    and summary.total.counted() == frames.size
  require 0 <= at < schema.senders.size

  spec layout = schema.senders[at]
  spec times = times_of(layout.name, frames)
  claim if wording.verdict(summary).starts_with("conforms") {
    times.size > 0 and every i in 1..times.size { may_wait(layout, times[i] - times[i - 1]) }
  }

  if wording.verdict(summary).starts_with("conforms") {
    waits_between_faultless_frames(schema, frames, at)
    if times.size == 0 { unheard_has_no_tally(schema, frames, layout.name) }
  }
}

// The sender isn't heard between `from` and `to`, which are within the log's times. Nothing here
// depends on the order of the lines.
pub proof fn conforming_log_has_no_long_silence(
  schema: Schema,
  frames: [Frame?],
  summary: Summary,
  at: Int,
  from: Int,
  to: Int,
) {
  // `Writer.summary` claims both of these.
  require frame_rules.is_tally_of(summary, schema, frames)
    and summary.total.counted() == frames.size
  require 0 <= at < schema.senders.size

  spec layout = schema.senders[at]

  require any frame in frames { frame is some(earlier) and earlier.micros <= from }
  require any frame in frames { frame is some(later) and later.micros >= to }
  require every frame in frames {
    not (frame is some(own) and own.sender == layout.name and from < own.micros < to)
  }

  claim if wording.verdict(summary).starts_with("conforms") { may_wait(layout, to - from) }

  if wording.verdict(summary).starts_with("conforms") and not may_wait(layout, to - from) {
    conforming_log_has_no_long_wait(schema, frames, summary, at)
    ends_enclose_all(frames)
    ends_are_own_times(frames, layout.name)
    faultless_frames_cross_no_silence(schema, frames, at, from, to)
  }
}

proof fn faultless_is_at_most_all(schema: Schema, frames: [Frame?]) {
  claim frame_rules.faultless_count(schema, frames) <= frames.size
}

proof fn unheard_has_no_tally(schema: Schema, frames: [Frame?], sender: Str) {
  require times_of(sender, frames).size == 0
  claim every column: Column { frame_rules.count(schema, frames, column, only: sender) == 0 }
}

proof fn ends_enclose_all(frames: [Frame?]) {
  claim every frame in frames {
    if frame is some(found) {
      frame_rules.time_at(frames, :earliest, only: none) is some(start)
        and frame_rules.time_at(frames, :latest, only: none) is some(end)
        and start <= found.micros <= end
    }
  }

  if frames.size > 0 { ends_enclose_all(frames[..frames.size - 1]) }
}

proof fn ends_are_own_times(frames: [Frame?], sender: Str) {
  spec times = times_of(sender, frames)
  claim every edge: Edge {
    match frame_rules.time_at(frames, edge, only: sender) {
      some(time) => times.has(time)
      none => times.size == 0
    }
  }

  if frames.size > 0 { ends_are_own_times(frames[..frames.size - 1], sender) }
}

// A sender's frames are all before a long silence or all after it, or one of them would be a fault.
proof fn faultless_frames_cross_no_silence(
  schema: Schema,
  frames: [Frame?],
  at: Int,
  from: Int,
  to: Int,
) {
  require frame_rules.faultless_count(schema, frames) == frames.size
  require 0 <= at < schema.senders.size

  spec layout = schema.senders[at]
  spec times = times_of(layout.name, frames)

  require not may_wait(layout, to - from)
  require every frame in frames {
    not (frame is some(own) and own.sender == layout.name and from < own.micros < to)
  }

  claim (every time in times { time <= from }) or every time in times { time >= to }

  if frames.size > 0 {
    faultless_is_at_most_all(schema, frames[..frames.size - 1])
    waits_between_faultless_frames(schema, frames[..frames.size - 1], at)
    faultless_frames_cross_no_silence(schema, frames[..frames.size - 1], at, from, to)
  }
}

proof fn waits_between_faultless_frames(schema: Schema, frames: [Frame?], at: Int) {
  require frame_rules.faultless_count(schema, frames) == frames.size
  require 0 <= at < schema.senders.size

  spec layout = schema.senders[at]
  spec times = times_of(layout.name, frames)
  claim frame_rules.followed(layout, frames).last()?.time == times.last()
  claim every i in 1..times.size { may_wait(layout, times[i] - times[i - 1]) }

  if frames.size > 0 {
    faultless_is_at_most_all(schema, frames[..frames.size - 1])
    waits_between_faultless_frames(schema, frames[..frames.size - 1], at)
  }
}
