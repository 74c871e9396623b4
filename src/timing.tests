import ./samples { brake, horn, message, messages, report_on, untimed_brake }
import ./tally { Tally }

fn tally_of(log: Str) -> Tally { report_on([brake], log).summary.total }

test "under a schema with any period, a time of 10^12 seconds is unreadable, whoever sent it" {
  log = "1000000000000 {each("brake", "horn")} 0000ff"
  expect report_on([brake, horn], log).faults == ["frame 1, line 1: unreadable"]
  expect report_on([brake, horn], log.replace("1000000000000", "999999999999.9999999")).faults == []
  expect report_on([untimed_brake, horn], log).faults == []
  expect report_on([brake], "1000000000000 stranger 00").faults == ["frame 1, line 1: unreadable"]
}

test "a gap of a lap or more is counted by the clock" {
  (next, dropped) = each((60, 40), (36, 16), (35, 15))
  log = messages(0, 19) + messages(next, next + 2)
  expect report_on([brake], log).faults
    == ["frame 21, line 21, time 0.{next}, brake: {dropped} frames dropped after counter 3"]
  expect tally_of(log) == Tally { ok: 22, after_gap: 1, dropped }
}

test "a copy of the frame before a gap is a replay, and the next frame shows the gap" {
  expect report_on([brake], messages(0, 19, byte: 0) + messages(35, 36, byte: 0)).faults == [
    "frame 21, line 21, time 0.35, brake: replay",
    "frame 22, line 22, time 0.36, brake: 16 frames dropped after counter 3",
  ]
}

test "a burst of the last 12 frames is 12 replays" {
  log = messages(0, 39) + messages(28, 39, time: "0.395") + message(40)
  expect report_on([brake], log).faults
    == List.filled_by(12, i => "frame {41 + i}, line {41 + i}, time 0.395, brake: replay")
  expect tally_of(log) == Tally { ok: 41, replay: 12 }
}

test "a gap that the clock agrees with isn't a replay, though the data changed and changed back" {
  log = messages(0, 39, byte: 0) + messages(40, 42, byte: 1) + messages(51, 69, byte: 0)
  expect report_on([brake], log).faults
    == ["frame 44, line 44, time 0.51, brake: 8 frames dropped after counter 10"]
}

test "a lap that's replayed on time, in place of the real frames, isn't seen" {
  replayed = List.filled_by(16, i => message(32 + i, byte: 16 + i)).join("")
  expect tally_of(messages(0, 31) + replayed + messages(48, 60)) == Tally { ok: 61 }
}

test "a frame is early or late once it misses by a microsecond more than the tolerance" {
  times = ["", ".0110009", ".020", ".031001", ".04", ".03"]
  log = List.filled_by(6, i => message(i, time: "1700000000{times[i]}")).join("")
  expect report_on([brake], log).faults == [
    "frame 4, line 4, time 1700000000.031001, brake: late by 0.001001 s",
    "frame 5, line 5, time 1700000000.04, brake: early by 0.001001 s",
    "frame 6, line 6, time 1700000000.03, brake: early by 0.020000 s",
  ]
  expect tally_of(log) == Tally { ok: 3, early: 2, late: 1 }
}

test "the tolerance may be none of the period, or all of it" {
  (exact, loose) =
    (Sender { ..brake, tolerance_percent: 0 }, Sender { ..brake, tolerance_percent: 100 })
  expect report_on([exact], messages(0, 1) + message(2, time: "0.020001")).faults
    == ["frame 3, line 3, time 0.020001, brake: late by 0.000001 s"]
  expect report_on(
    [loose],
    messages(0, 1, time: "0") + message(2) + message(3, time: "0.040001"),
  ).faults == ["frame 4, line 4, time 0.040001, brake: late by 0.010001 s"]
}

test "a frame's faults are listed as format, counter and timing, and it's tallied under the first" {
  log = messages(0, 1) + message(2, time: "0.14") + "0.15 brake 050500"
  expect report_on([brake], log).faults == [
    "frame 3, line 3, time 0.14, brake: late by 0.120000 s",
    "frame 4, line 4, time 0.15, brake: bad checksum, 00 instead of f5",
    "frame 4, line 4, time 0.15, brake: 2 frames dropped after counter 2",
    "frame 4, line 4, time 0.15, brake: early by 0.020000 s",
  ]
  expect tally_of(log) == Tally { ok: 2, late: 1, bad_checksum: 1, dropped: 2 }
}

test "a stuck frame is due one period on, and one with no counter isn't timed" {
  log = message(0)
    + message(0, time: "0.014", byte: 1)
    + "0.015 brake\n"
    + message(1, time: "0.024")
  expect report_on([brake], log).faults == [
    "frame 2, line 2, time 0.014, brake: stuck counter, repeated with a different payload",
    "frame 2, line 2, time 0.014, brake: late by 0.004000 s",
    "frame 3, line 3, time 0.015, brake: wrong length, 0 bytes instead of 3",
  ]
  expect tally_of(log) == Tally { ok: 2, stuck_counter: 1, wrong_length: 1 }
}

test "the clock may jump from one end of its range to the other, and back" {
  log = message(0) + message(1, time: "999999999999.999999") + message(2, time: "0")
  expect report_on([brake], log).faults == [
    "frame 2, line 2, time 999999999999.999999, brake: late by 999999999999.989999 s",
    "frame 3, line 3, time 0, brake: early by 1000000000000.009999 s",
  ]
}
