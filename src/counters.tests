// Takes each frame as its counter and one byte of payload, and returns the faults by position.
fn faults(frames: [(Int, Int)]) -> List<(Int, CounterFault)> {
  var history = History(none), found = List<(Int, CounterFault)>()
  for at, (counter, byte) in frames {
    if history.follow(counter, [u8(byte)], time: 0) is some(fault) { found.push((at, fault)) }
  }

  found
}

// A sender's frames from number `from` up to `to`, whose data comes round every `period` frames.
fn sent(from: Int, to: Int, period: Int) -> List<(Int, Int)> {
  List.filled_by(to - from, i => ((from + i) % 16, (from + i) % period))
}

test "a counter may start anywhere and wrap, whatever the data does" {
  start = each(0..16)
  expect faults(sent(start, start + 50, period: each(1, 2, 16, 251))).is_empty()
}

test "a gap of k steps is k-1 drops, even if the frame after it was seen a lap ago" {
  (last, k, period) = (each(16..32), each(2..16), each(1, 2, 4, 16, 251))
  frames = sent(0, last + 1, period) + sent(last + k, last + k + 20, period)
  expect faults(frames) == [(last + 1, :gap(from: last % 16, dropped: k - 1))]
}

test "a steady sender's long gap is a gap in its first lap too" {
  expect faults(sent(0, 8, period: 1) + sent(18, 30, period: 1))
    == [(8, :gap(from: 7, dropped: 10))]
}

test "a repeated counter is a replay if the payload is the same, and otherwise stuck" {
  expect faults([(15, 7), (15, 7), (15, 7), (0, 7)]) == [(1, :replay), (2, :replay)]
  expect faults([(3, 7), (3, 8), (3, 8), (4, 8)]) == [(1, :stuck), (2, :replay)]
}

test "a copy of a frame up to 7 back is one replay, with no drop before or after it" {
  (last, back) = (each(7..40), each(0..8))
  frames =
    sent(0, last + 1, 251) + sent(last - back, last - back + 1, 251) + sent(last + 1, 50, 251)
  expect faults(frames) == [(last + 1, :replay)]
}

test "each frame of a replayed burst is a replay" {
  expect faults(sent(0, 6, 251) + sent(3, 9, 251)) == [(6, :replay), (7, :replay), (8, :replay)]
}

test "an older counter with a new payload is a gap" {
  expect faults([(3, 1), (4, 2), (5, 3), (3, 4)]) == [(3, :gap(from: 5, dropped: 13))]
}

// These are the limits of the replay rule with no period, which README.md gives.
test "a copy from 8 or more back is a gap" {
  back = each(8..15)
  expect faults(sent(0, 21, 251) + sent(20 - back, 21 - back, 251))
    == [(21, :gap(from: 4, dropped: 15 - back))]
}

test "an older copy is a gap if the latest payload is the same, or is the one from a lap ago" {
  expect faults([(3, 1), (4, 2), (5, 1), (3, 1)]) == [(3, :gap(from: 5, dropped: 13))]
  expect faults(sent(0, 20, 251) + [(4, 4), (2, 18)]) == [(21, :gap(from: 4, dropped: 13))]
}

test "a cycling sender's long gap is a replay until its latest counter has come twice" {
  expect faults(sent(0, 8, period: 16) + sent(18, 19, period: 16)) == [(8, :replay)]
}

test "a copy of a whole lap is no fault, though the sender's data had never come round before" {
  expect faults(sent(0, 50, 251) + sent(34, 100, 251)).is_empty()
}

// From `from` up to `to`, with the same byte of data in each.
fn holding(byte: Int, from: Int, to: Int) -> List<(Int, Int)> {
  List.filled_by(to - from, i => ((from + i) % 16, byte))
}

test "a long gap shows as replays if the data changed just before it, and then changed back" {
  expect faults(holding(0, 0, 40) + holding(1, 40, 41) + holding(0, 54, 70))
    == [(41, :replay), (42, :replay), (43, :stuck)]
}

test "a 0 after a 15 that was taken for a replay is judged by the frame before that" {
  expect faults(holding(0, 0, 34) + [(2, 1), (15, 0), (0, 1)])
    == [(35, :replay), (36, :gap(from: 2, dropped: 13))]
}

// The same for a sender with a period of 10 ms, where each frame has a time in microseconds too.
fn timed_faults(frames: [(Int, Int, Int)]) -> List<(Int, CounterFault)> {
  var history = History(Pace { period: 10_000, tolerance: 1000 })
  var found = List<(Int, CounterFault)>()
  for at, (counter, byte, time) in frames {
    if history.follow(counter, [u8(byte)], time) is some(fault) { found.push((at, fault)) }
  }

  found
}

// Like `sent`, with each frame on time.
fn on_time(from: Int, to: Int, period: Int) -> List<(Int, Int, Int)> {
  List.filled_by(to - from, i => ((from + i) % 16, (from + i) % period, (from + i) * 10_000))
}

test "the clock counts whole laps, unless the frame repeats the one before the gap" {
  (last, k, period) = (each(16..32), each(2..50), each(1, 2, 16, 251))
  found = timed_faults(on_time(0, last + 1, period) + on_time(last + k, last + k + 20, period))
  if k % 16 == 0 and k % period == 0 {
    expect found == [(last + 1, :replay), (last + 2, :gap(from: last % 16, dropped: k))]
  } else {
    expect found == [(last + 1, :gap(from: last % 16, dropped: k - 1))]
  }
}

test "a distance is rounded to the nearest period, halves up" {
  expect timed_faults([(15, 1, 0), (0, 2, each(0, 10_000, 164_999, 175_000))]).is_empty()
  expect timed_faults([(15, 1, 0), (0, 2, each(165_000, 174_999))]) == [(1, :gap(15, 16))]
  expect timed_faults([(3, 1, 9000), (3, 2, each(0, 9000, 13_999, 19_000))]) == [(1, :stuck)]
}

test "the clock only counts a gap of up to a day" {
  day = 86_400_000_000
  expect timed_faults([(3, 1, 0), (3, 2, day)]) == [(1, :gap(from: 3, dropped: 8_639_999))]
  expect timed_faults([(3, 1, 0), (3, 2, day + 1)]) == [(1, :stuck)]
}

test "with a period, a copy from up to 14 back is a replay, unless its counter is due" {
  back = each(1..15)
  (before, counter, byte) = (on_time(0, 21, 251), (20 - back) % 16, 20 - back)
  expect timed_faults(before + [(counter, byte, 201_000)] + on_time(21, 40, 251)) == [(21, :replay)]
  expect timed_faults(before + [(counter, byte, (36 - back) * 10_000)])
    == [(21, :gap(from: 4, dropped: 15 - back))]
}

test "an old frame that's replayed over and over is taken for a gap when its counter comes due" {
  copies = List.filled_by(4, i => (8, 8, 210_000 + i * 10_000))
  expect timed_faults(on_time(0, 21, 251) + copies)
    == [(21, :replay), (22, :replay), (23, :replay), (24, :gap(from: 4, dropped: 3))]
}
