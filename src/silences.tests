import ./samples { brake, horn, message, messages, Report, report_on }
import ./schema { IgnoreList }
import ./tally { Tally }
import ./wording { sender_lines }

const outsiders: IgnoreList = ["gateway", "tester"]

test "a sender that starts late or dies early is silent, though all of its frames are ok" {
  log = message(0, "0", sender: "horn") + messages(50, 51) + message(1, "3600", sender: "horn")
  Report { text, summary, verdict, .. } = report_on([brake, horn], log)
  expect text.starts_with("""
    frame 2, line 2, time 0.50, brake: silent for the first 0.500000 s
    frame 3, line 3, time 0.51, brake: silent for the last 3599.490000 s

    Tally
    """)
  expect summary.total == Tally { ok: 4, silences: 2 }
  expect verdict == "no faults in 4 frames, but 2 silences"
  expect sender_lines(summary) == "brake: 2 frames (2 ok), and 2 silences\nhorn: 2 frames (2 ok)\n"
}

test "a silence is longer than the period plus the tolerance, by a microsecond or more" {
  log = message(0, "0.000001", sender: "horn")
    + message(0, "0.011001")
    + message(1, "0.022001", sender: "horn")
  text = report_on([brake, horn], log).text
  expect text.starts_with("none\n") and text.ends_with("conforms, with no faults in 3 frames\n")
  expect report_on([brake, horn], log.replace("0.000001", "0")).faults
    == ["frame 2, line 2, time 0.011001, brake: silent for the first 0.011001 s"]
  expect report_on([brake, horn], log.replace("0.022001", "0.022002")).faults
    == ["frame 2, line 2, time 0.011001, brake: silent for the last 0.011001 s"]
}

test "silences come last, in the schema's order, and any readable frame starts or ends the log" {
  (steer, absent) = (Sender { ..brake, name: "steer" }, Sender { ..brake, name: "absent" })
  log = """
    # rig 4
    0 brake ???
    1 stranger 00
    2 brake
    3 steer 0000ff

    4 steer 0000ff
    6 stranger 00
    1000000000000 brake 0000ff
    """
  written = report_on([steer, absent, brake], log)
  expect written.faults == [
    "frame 1, line 2: unreadable",
    "frame 2, line 3, time 1, stranger: unknown sender",
    "frame 3, line 4, time 2, brake: wrong length, 0 bytes instead of 3",
    "frame 5, line 7, time 4, steer: replay",
    "frame 6, line 8, time 6, stranger: unknown sender",
    "frame 7, line 9: unreadable",
    "frame 4, line 5, time 3, steer: silent for the first 2.000000 s",
    "frame 5, line 7, time 4, steer: silent for the last 2.000000 s",
    "frame 3, line 4, time 2, brake: silent for the first 1.000000 s",
    "frame 3, line 4, time 2, brake: silent for the last 4.000000 s",
  ]
  expect written.verdict == "faults in 6 of 7 frames, and 4 silences"
}

test "a sender with a period that sent nothing has no silences" {
  log = message(0, sender: "horn") + message(1, "60", sender: "horn")
  expect report_on([brake, horn], log).verdict == "no faults in 2 frames, but 1 sender sent nothing"
  expect report_on([brake, horn, Sender { ..brake, name: "steer" }], log + message(0, "60")).verdict
    == "no faults in 3 frames, but 1 sender sent nothing, and 1 silence"
}

test "an ignored frame starts or ends the log, so it can't hide a silence" {
  log = "0 tester 00\n" + messages(50, 51) + "3600 tester 00\n"
  written = report_on([brake], log, ["tester"])
  expect written.faults == [
    "frame 2, line 2, time 0.50, brake: silent for the first 0.500000 s",
    "frame 3, line 3, time 0.51, brake: silent for the last 3599.490000 s",
  ]
  expect written.verdict == "no faults in 4 frames, but 2 silences; 2 frames ignored"
  expect report_on([brake], log + "?", ["tester"]).verdict
    == "faults in 1 of 5 frames, and 2 silences; 2 frames ignored"
}

test "the log's ends are its earliest and latest times, wherever those are in the file" {
  log = message(0, "9", sender: "horn") + messages(0, 1) + message(1, "0", sender: "horn")
  expect report_on([brake, horn], log).faults
    == ["frame 3, line 3, time 0.01, brake: silent for the last 8.990000 s"]
}

test "a line that's out of time order doesn't hide a silence at the end" {
  log = "0.00 brake 0000ff\n0.01 brake 0101fd\n3600 gateway 00\n0.005 tester 02"
  written = report_on([brake], log, outsiders)
  expect written.faults == ["frame 2, line 2, time 0.01, brake: silent for the last 3599.990000 s"]
  expect written.verdict == "no faults in 4 frames, but 1 silence; 2 frames ignored"
}

test "a line that's out of time order doesn't hide a silence at the start" {
  log = "5.00 tester 02\n0 gateway 00\n5.00 brake 0000ff\n5.01 brake 0101fd"
  written = report_on([brake], log, outsiders)
  expect written.faults == ["frame 3, line 3, time 5.00, brake: silent for the first 5.000000 s"]
  expect written.verdict == "no faults in 4 frames, but 1 silence; 2 frames ignored"
}

test "a silence is listed at the first of a sender's earliest frames, or the last of its latest" {
  log = "1.00 brake 0000ff\n".repeat(2)
    + "1.01 brake 0101fd\n".repeat(2)
    + "1.005 brake 0101fd\n2 gateway 00\n0 tester 02"
  written = report_on([brake], log, outsiders)
  expect written.faults == [
    "frame 2, line 2, time 1.00, brake: replay",
    "frame 4, line 4, time 1.01, brake: replay",
    "frame 5, line 5, time 1.005, brake: replay",
    "frame 1, line 1, time 1.00, brake: silent for the first 1.000000 s",
    "frame 4, line 4, time 1.01, brake: silent for the last 0.990000 s",
  ]
  expect written.verdict == "faults in 3 of 7 frames, and 2 silences; 2 frames ignored"
}

test "two captures that are joined in one file only conform if both senders last throughout" {
  (senders, all_of_brake) = ([brake, Sender { ..brake, name: "steer" }], messages(0, 999))
  died = all_of_brake + messages(0, 99, sender: "steer")
  written = report_on(senders, died)
  expect written.faults
    == ["frame 1100, line 1100, time 0.99, steer: silent for the last 9.000000 s"]
  expect written.verdict == "no faults in 1,100 frames, but 1 silence"
  expect report_on(senders, messages(900, 999, sender: "steer") + all_of_brake).faults
    == ["frame 1, line 1, time 9.00, steer: silent for the first 9.000000 s"]
  expect report_on(senders, all_of_brake + messages(0, 999, sender: "steer")).verdict
    == "conforms, with no faults in 2,000 frames"
}
