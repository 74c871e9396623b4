import ./samples { brake, every_fault, Report, report_on, untimed_brake }
import ./schema { IgnoreList }
import ./tally { Tally }
import ./wording { sender_lines }

const with_tester = """
  0.00 brake 0000ff
  0.004 tester 02
  0.005 tester 02
  0.01 brake 0101fd
  0.02 brake 0202fb
  """

const near_0x7e = "0 brake 0000ff\n0 0x7E 00\n0 0x7E0 00\n0 0x7E8 00\n0 0x7e0 00\n0 10x7E0 00\n"

test "an ignored frame is counted, but isn't listed and isn't a fault" {
  Report { text, summary, .. } = report_on([untimed_brake], with_tester, ["tester"])
  expect text.starts_with("none\n\nTally\n")
  expect text.ends_with("Result: conforms, with no faults in 5 frames; 2 frames ignored\n")
  expect summary.total == Tally { ok: 3, ignored: 2 }
    and summary.senders[0].tally == Tally { ok: 3 }
  expect sender_lines(summary) == "brake: 3 frames (3 ok)\n(other): 2 frames (2 ignored)\n"
}

test "the frames after an ignored one keep their frame and line numbers" {
  sender = each(untimed_brake, brake)
  log = with_tester.replace("0.02 brake 0202fb", "0.03 brake 0303f9")
  written = report_on([sender], log, ["tester"])
  expect written.faults == ["frame 5, line 5, time 0.03, brake: 1 frame dropped after counter 1"]
  expect written.verdict == "faults in 1 of 5 frames; 2 frames ignored"
}

test "a star stands for any ending or none, and case matters" {
  written = report_on([untimed_brake], near_0x7e, ["0x7E*", "0x7E0"])
  expect written.faults == [
    "frame 5, line 5, time 0, 0x7e0: unknown sender",
    "frame 6, line 6, time 0, 10x7E0: unknown sender",
  ]
  expect written.verdict == "faults in 2 of 6 frames; 3 frames ignored"
  expect sender_lines(written.summary)
    .ends_with("(other): 5 frames (2 from an unknown sender, 3 ignored)\n")
  expect report_on([untimed_brake], near_0x7e, ["0x7E0*"]).verdict
    == "faults in 4 of 6 frames; 1 frame ignored"
}

test "an unreadable line isn't ignored, whatever name is on it, and nor is another stranger" {
  log = "0.00 brake 0000ff\n0.01 tester zz\n0.02 tester\n0.03 tester2 00\n"
  written = report_on([untimed_brake], log, ["tester"])
  expect written.faults
    == ["frame 2, line 2: unreadable", "frame 4, line 4, time 0.03, tester2: unknown sender"]
  expect written.verdict == "faults in 2 of 4 frames; 1 frame ignored"
  expect report_on([brake], "1000000000000 tester 00", ["tester"]).faults
    == ["frame 1, line 1: unreadable"]
}

test "the schema's own senders are checked, though an entry fits them" {
  log = with_tester + "\n0.02 brake 0202fb"
  ignore: IgnoreList = [each("brake", "br*", "*"), "tester"]
  written = report_on([untimed_brake], log, ignore)
  expect written.faults == ["frame 6, line 6, time 0.02, brake: replay"]
  expect written.verdict == "faults in 1 of 6 frames; 2 frames ignored"
}

test "a log of nothing but ignored frames doesn't conform" {
  expect report_on([brake], "0 tester 00\n".repeat(1000), ["*"]).verdict
    == "no faults in 1,000 frames, but 1 sender sent nothing; 1,000 frames ignored"
  expect report_on([brake], "", ["*"]).verdict == "the log has no frames"
}

test "a report's last column is `ignored` if the list has an entry, even one that fits no frame" {
  expect report_on([untimed_brake], with_tester, ["tester"]).text.lines()[3..7] == [
    "sender   frames  ok  unreadable  unknown  length  checksum  replay  stuck  after-gap  dropped  ignored",
    "brake         3   3           0        0       0         0       0      0          0        0        0",
    "(other)       2   0           0        0       0         0       0      0          0        0        2",
    "(total)       5   3           0        0       0         0       0      0          0        0        2",
  ]
  expect report_on([brake], with_tester, ["tester"]).text.lines()[3..7] == [
    "sender   frames  ok  unreadable  unknown  length  checksum  replay  stuck  after-gap  dropped  early  late  silences  ignored",
    "brake         3   3           0        0       0         0       0      0          0        0      0     0         0        0",
    "(other)       2   0           0        0       0         0       0      0          0        0      0     0         0        2",
    "(total)       5   3           0        0       0         0       0      0          0        0      0     0         0        2",
  ]

  text = report_on([untimed_brake], with_tester, ["gateway"]).text
  expect text.contains("dropped  ignored\n") and text.ends_with("Result: faults in 2 of 5 frames\n")
}

test "an empty list gives the same report as none" {
  (senders, log) = ([each(untimed_brake, brake)], each(with_tester, every_fault))
  written = report_on(senders, log, [])
  expect written == report_on(senders, log)
  expect not written.text.contains("ignored")
}
