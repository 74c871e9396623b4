import ./schema { IgnoreList, Sender }
import ./tally { SenderTally, Tally }
import ./wording { sender_lines, verdict }

const chassis = Schema {
  senders: [
    Sender { name: "brake", length: 3, checksum_byte: 2, counter_byte: 0 },
    Sender { name: "steer", length: 2, checksum_byte: 1, counter_byte: 0 },
  ],
}

fn report_on(log: [u8], chunk_size: Int = 4096) -> Text {
  var writer = Writer(chassis), text = ""
  for chunk in log.chunks(chunk_size) { text.add(writer.add(chunk)) }
  text + writer.finish()
}

const every_fault = """
  # rig 4
  0.00 brake 0f11df
  0.01 steer 07f8
  0.02 brake 0011ee

  0.03 brake 0011ee
  0.04 brake 0211ec
  0.05 brake 0212eb
  0.06 steer 0800
  0.07 steer 0cf300
  0.08 horn 00
  ???
  """

test "the report lists each fault with its frame number, however the log is split" {
  log = every_fault.replace("\n", each("\n", "\r\n")) + each("", "\n")
  expect report_on(log, chunk_size: each(1, 7, 4096)) == """
    frame 4, line 6, time 0.03, brake: replay
    frame 5, line 7, time 0.04, brake: 1 frame dropped after counter 0
    frame 6, line 8, time 0.05, brake: stuck counter, repeated with a different payload
    frame 7, line 9, time 0.06, steer: bad checksum, 00 instead of f7
    frame 8, line 10, time 0.07, steer: wrong length, 3 bytes instead of 2
    frame 8, line 10, time 0.07, steer: 3 frames dropped after counter 8
    frame 9, line 11, time 0.08, horn: unknown sender
    frame 10, line 12: unreadable

    Tally
    sender   frames  ok  unreadable  unknown  length  checksum  replay  stuck  after-gap  dropped
    brake         5   2           0        0       0         0       1      1          1        1
    steer         3   1           0        0       1         1       0      0          0        3
    (other)       2   0           1        1       0         0       0      0          0        0
    (total)      10   3           1        1       1         1       1      1          1        4

    Result: faults in 7 of 10 frames

    """
}

test "a mail's summary has a line for each sender" {
  var writer = Writer(chassis)
  _ = writer.add(every_fault.bytes)
  _ = writer.finish()
  expect sender_lines(writer.summary()).lines() == [
    "brake: 5 frames (2 ok, 1 replayed, 1 with a stuck counter, 1 after a gap), and 1 dropped",
    "steer: 3 frames (1 ok, 1 of the wrong length, 1 with a bad checksum), and 3 dropped",
    "(other): 2 frames (1 unreadable, 1 from an unknown sender)",
  ]
  expect sender_lines(Writer(chassis).summary()) == "brake: sent nothing\nsteer: sent nothing\n"
}

// No two counts are the same, so that columns can't be swapped unnoticed.
test "each count is shown under its own name" {
  tally = Tally {
    ok: 1,
    wrong_length: 4,
    bad_checksum: 5,
    replay: 6,
    stuck_counter: 7,
    after_gap: 8,
    dropped: 9,
  }

  summary = Summary {
    total: Tally { ..tally, unreadable: 2, unknown_sender: 3 },
    senders: [SenderTally { name: "brake", tally }],
  }

  expect tally_table.lay_out(summary, Columns(chassis)).lines() == [
    "sender   frames  ok  unreadable  unknown  length  checksum  replay  stuck  after-gap  dropped",
    "brake        31   1           0        0       4         5       6      7          8        9",
    "(other)       5   0           2        3       0         0       0      0          0        0",
    "(total)      36   1           2        3       4         5       6      7          8        9",
  ]
  expect sender_lines(summary).lines() == [
    "brake: 31 frames (1 ok, 4 of the wrong length, 5 with a bad checksum, 6 replayed, "
      + "7 with a stuck counter, 8 after a gap), and 9 dropped",
    "(other): 5 frames (2 unreadable, 3 from an unknown sender)",
  ]
}

test "a log only conforms if every sender is in it" {
  expect report_on("# nothing\n").ends_with("Result: the log has no frames\n")
  expect report_on("0 steer 00ff").ends_with("no faults in 1 frame, but 1 sender sent nothing\n")
  clean = report_on("0 steer 00ff\n1 brake 0000ff")
  expect clean.starts_with("none\n") and clean.ends_with("conforms, with no faults in 2 frames\n")
}

test "a line that's too long is one unreadable frame" {
  long = "x".repeat(2 * 65_536)
  text = report_on("{long}\n0 steer 00ff\n{long}", chunk_size: each(1000, 1_000_000))
  expect text.starts_with("frame 1, line 1: unreadable\nframe 3, line 3: unreadable\n\n")
  expect text.ends_with("faults in 2 of 3 frames\n")
}

test "a line of exactly 64 KiB is read, whatever it ends with, and a longer one isn't" {
  line = each("0 steer 00ff", "# rig 4", "")
  (ending, chunk_size) = (each("", "\n", "\r\n"), each(1000, 65_536, 65_537, 1_000_000))
  expect report_on(line.pad_end(65_536) + ending, chunk_size) == report_on(line)
  expect report_on(line.pad_end(65_537) + ending, chunk_size) == report_on("?")
  expect report_on(line.pad_end(65_536) + "\r " + ending, chunk_size) == report_on("?")
}

type Piece = frame | comment_mark | newline | blank | byte(u8)
type ChunkSize = Int where 1 <= it <= 50

test "whatever a log holds, each frame is tallied once" (pieces: List<Piece>, size: ChunkSize) {
  var log = List<u8>()
  for piece in pieces {
    match piece {
      :frame => log.extend("0 steer 00ff")
      :comment_mark => log.push('#')
      :newline => log.push('\n')
      :blank => log.push(' ')
      :byte(byte) => log.push(byte)
    }
  }

  var writer = Writer(chassis)
  for chunk in log.chunks(size) { _ = writer.add(chunk) }
  _ = writer.finish()
  lines = log.split('\n').list().map(line => line.trim())
  expect writer.summary().total.frames() == lines.count(line => line.size > 0 and line[0] != '#')
}

const brake = Sender { name: "brake", length: 3, checksum_byte: 2, counter_byte: 0, period_ms: 10 }
const horn = Sender { ..brake, name: "horn", period_ms: none }

fn written(senders: [Sender], log: Str, ignore: IgnoreList? = none) -> (Text, Summary) {
  var writer = Writer(Schema { senders, ignore })
  text = writer.add(log) + writer.finish()
  (text, writer.summary())
}

fn listed(senders: [Sender], log: Str, ignore: IgnoreList? = none) -> List<Text> {
  written(senders, log, ignore).0
    .lines()
    .filter(line => line.starts_with("frame "))
    .map(line => "{line}")
}

test "under a schema with any period, a time of 10^12 seconds is unreadable, whoever sent it" {
  log = "1000000000000 {each("brake", "horn")} 0000ff"
  expect listed([brake, horn], log) == ["frame 1, line 1: unreadable"]
  expect listed([brake, horn], log.replace("1000000000000", "999999999999.9999999")) == []
  expect listed([Sender { ..brake, period_ms: none }, horn], log) == []
  expect listed([brake], "1000000000000 stranger 00") == ["frame 1, line 1: unreadable"]
}

// Message i has the time i/100, the counter i mod 16 and the data byte i, unless it's told
// otherwise.
fn message(i: Int, time: Str? = none, byte: Int? = none, sender: Str = "brake") -> Text {
  (counter, value) = (i % 16, byte else i)
  usual_time = "{i / 100}.{(i % 100).zero_pad(2)}"
  hex = "{counter.hex(2)}{value.hex(2)}{(255 - (counter + value) % 256).hex(2)}"
  "{time else usual_time[..]} {sender} {hex}\n"
}

fn messages(first: Int, last: Int, time: Str? = none, byte: Int? = none) -> Text {
  List.filled_by(last - first + 1, i => message(first + i, time, byte)).join("")
}

fn tally_of(log: Str) -> Tally { written([brake], log).1.total }

test "a gap of a lap or more is counted by the clock" {
  (next, dropped) = each((60, 40), (36, 16), (35, 15))
  log = messages(0, 19) + messages(next, next + 2)
  expect listed([brake], log)
    == ["frame 21, line 21, time 0.{next}, brake: {dropped} frames dropped after counter 3"]
  expect tally_of(log) == Tally { ok: 22, after_gap: 1, dropped }
}

test "a copy of the frame before a gap is a replay, and the next frame shows the gap" {
  expect listed([brake], messages(0, 19, byte: 0) + messages(35, 36, byte: 0)) == [
    "frame 21, line 21, time 0.35, brake: replay",
    "frame 22, line 22, time 0.36, brake: 16 frames dropped after counter 3",
  ]
}

test "a burst of the last 12 frames is 12 replays" {
  log = messages(0, 39) + messages(28, 39, time: "0.395") + message(40)
  expect listed([brake], log)
    == List.filled_by(12, i => "frame {41 + i}, line {41 + i}, time 0.395, brake: replay")
  expect tally_of(log) == Tally { ok: 41, replay: 12 }
}

test "a gap that the clock agrees with isn't a replay, though the data changed and changed back" {
  log = messages(0, 39, byte: 0) + messages(40, 42, byte: 1) + messages(51, 69, byte: 0)
  expect listed([brake], log)
    == ["frame 44, line 44, time 0.51, brake: 8 frames dropped after counter 10"]
}

test "a lap that's replayed on time, in place of the real frames, isn't seen" {
  replayed = List.filled_by(16, i => message(32 + i, byte: 16 + i)).join("")
  expect tally_of(messages(0, 31) + replayed + messages(48, 60)) == Tally { ok: 61 }
}

test "a frame is early or late once it misses by a microsecond more than the tolerance" {
  times = ["", ".0110009", ".020", ".031001", ".04", ".03"]
  log = List.filled_by(6, i => message(i, time: "1700000000{times[i]}")).join("")
  expect listed([brake], log) == [
    "frame 4, line 4, time 1700000000.031001, brake: late by 0.001001 s",
    "frame 5, line 5, time 1700000000.04, brake: early by 0.001001 s",
    "frame 6, line 6, time 1700000000.03, brake: early by 0.020000 s",
  ]
  expect tally_of(log) == Tally { ok: 3, early: 2, late: 1 }
}

test "the tolerance may be none of the period, or all of it" {
  (exact, loose) =
    (Sender { ..brake, tolerance_percent: 0 }, Sender { ..brake, tolerance_percent: 100 })
  expect listed([exact], messages(0, 1) + message(2, time: "0.020001"))
    == ["frame 3, line 3, time 0.020001, brake: late by 0.000001 s"]
  expect listed([loose], messages(0, 1, time: "0") + message(2) + message(3, time: "0.040001"))
    == ["frame 4, line 4, time 0.040001, brake: late by 0.010001 s"]
}

test "a frame's faults are listed as format, counter and timing, and it's tallied under the first" {
  log = messages(0, 1) + message(2, time: "0.14") + "0.15 brake 050500"
  expect listed([brake], log) == [
    "frame 3, line 3, time 0.14, brake: late by 0.120000 s",
    "frame 4, line 4, time 0.15, brake: bad checksum, 00 instead of f5",
    "frame 4, line 4, time 0.15, brake: 2 frames dropped after counter 2",
    "frame 4, line 4, time 0.15, brake: early by 0.020000 s",
  ]
  expect tally_of(log) == Tally { ok: 2, late: 1, bad_checksum: 1, dropped: 2 }
}

test "a stuck frame is due one period on, and one with no counter isn't timed" {
  log = message(0)
    + message(0, time: "0.014", byte: 1)
    + "0.015 brake\n"
    + message(1, time: "0.024")
  expect listed([brake], log) == [
    "frame 2, line 2, time 0.014, brake: stuck counter, repeated with a different payload",
    "frame 2, line 2, time 0.014, brake: late by 0.004000 s",
    "frame 3, line 3, time 0.015, brake: wrong length, 0 bytes instead of 3",
  ]
  expect tally_of(log) == Tally { ok: 2, stuck_counter: 1, wrong_length: 1 }
}

test "the clock may jump from one end of its range to the other, and back" {
  log = message(0) + message(1, time: "999999999999.999999") + message(2, time: "0")
  expect listed([brake], log) == [
    "frame 2, line 2, time 999999999999.999999, brake: late by 999999999999.989999 s",
    "frame 3, line 3, time 0, brake: early by 1000000000000.009999 s",
  ]
}

test "under a schema with a period, the tally has the counts of timing too" {
  tally = Tally { ok: 1, dropped: 2, early: 3, late: 4, silences: 5 }
  summary = Summary { total: tally, senders: [SenderTally { name: "brake", tally }] }
  expect tally_table.lay_out(summary, Columns(Schema { senders: [brake] }))
      .lines()
      .map(line => line.words().list().join(" "))
    == [
      "sender frames ok unreadable unknown length checksum replay stuck after-gap dropped early late silences",
      "brake 8 1 0 0 0 0 0 0 0 2 3 4 5",
      "(other) 0 0 0 0 0 0 0 0 0 0 0 0 0",
      "(total) 8 1 0 0 0 0 0 0 0 2 3 4 5",
    ]
  expect sender_lines(summary)
    == "brake: 8 frames (1 ok, 3 early, 4 late), and 2 dropped, and 5 silences\n"
}

test "a sender that starts late or dies early is silent, though all of its frames are ok" {
  log = message(0, "0", sender: "horn") + messages(50, 51) + message(1, "3600", sender: "horn")
  (text, summary) = written([brake, horn], log)
  expect text.starts_with("""
    frame 2, line 2, time 0.50, brake: silent for the first 0.500000 s
    frame 3, line 3, time 0.51, brake: silent for the last 3599.490000 s

    Tally
    """)
  expect summary.total == Tally { ok: 4, silences: 2 }
  expect verdict(summary) == "no faults in 4 frames, but 2 silences"
  expect sender_lines(summary) == "brake: 2 frames (2 ok), and 2 silences\nhorn: 2 frames (2 ok)\n"
}

test "a silence is longer than the period plus the tolerance, by a microsecond or more" {
  log = message(0, "0.000001", sender: "horn")
    + message(0, "0.011001")
    + message(1, "0.022001", sender: "horn")
  text = written([brake, horn], log).0
  expect text.starts_with("none\n") and text.ends_with("conforms, with no faults in 3 frames\n")
  expect listed([brake, horn], log.replace("0.000001", "0"))
    == ["frame 2, line 2, time 0.011001, brake: silent for the first 0.011001 s"]
  expect listed([brake, horn], log.replace("0.022001", "0.022002"))
    == ["frame 2, line 2, time 0.011001, brake: silent for the last 0.011001 s"]
}

test "silences come last, in the schema's order, and any readable frame starts or ends the log" {
  (steer, absent) = (Sender { ..brake, name: "steer" }, Sender { ..brake, name: "absent" })
  log = """
    # rig 4
    0 brake ???
    1 stranger 00
    2 brake
    3 steer 0000ff

    4 steer 0000ff
    6 stranger 00
    1000000000000 brake 0000ff
    """
  expect listed([steer, absent, brake], log) == [
    "frame 1, line 2: unreadable",
    "frame 2, line 3, time 1, stranger: unknown sender",
    "frame 3, line 4, time 2, brake: wrong length, 0 bytes instead of 3",
    "frame 5, line 7, time 4, steer: replay",
    "frame 6, line 8, time 6, stranger: unknown sender",
    "frame 7, line 9: unreadable",
    "frame 4, line 5, time 3, steer: silent for the first 2.000000 s",
    "frame 5, line 7, time 4, steer: silent for the last 2.000000 s",
    "frame 3, line 4, time 2, brake: silent for the first 1.000000 s",
    "frame 3, line 4, time 2, brake: silent for the last 4.000000 s",
  ]
  expect verdict(written([steer, absent, brake], log).1)
    == "faults in 6 of 7 frames, and 4 silences"
}

test "a sender with a period that sent nothing has no silences" {
  log = message(0, sender: "horn") + message(1, "60", sender: "horn")
  expect verdict(written([brake, horn], log).1)
    == "no faults in 2 frames, but 1 sender sent nothing"
  expect verdict(
    written([brake, horn, Sender { ..brake, name: "steer" }], log + message(0, "60")).1
  ) == "no faults in 3 frames, but 1 sender sent nothing, and 1 silence"
}

test "the log's ends are its earliest and latest times, wherever those are in the file" {
  log = message(0, "9", sender: "horn") + messages(0, 1) + message(1, "0", sender: "horn")
  expect listed([brake, horn], log)
    == ["frame 3, line 3, time 0.01, brake: silent for the last 8.990000 s"]
}

const untimed_brake = Sender { ..brake, period_ms: none }

const with_tester = """
  0.00 brake 0000ff
  0.004 tester 02
  0.005 tester 02
  0.01 brake 0101fd
  0.02 brake 0202fb
  """

fn result_of(senders: [Sender], log: Str, ignore: IgnoreList?) -> Text {
  verdict(written(senders, log, ignore).1)
}

test "an ignored frame is counted, but isn't listed and isn't a fault" {
  (text, summary) = written([untimed_brake], with_tester, ["tester"])
  expect text.starts_with("none\n\nTally\n")
  expect text.ends_with("Result: conforms, with no faults in 5 frames; 2 frames ignored\n")
  expect summary.total == Tally { ok: 3, ignored: 2 }
    and summary.senders[0].tally == Tally { ok: 3 }
  expect sender_lines(summary) == "brake: 3 frames (3 ok)\n(other): 2 frames (2 ignored)\n"
}

test "the frames after an ignored one keep their frame and line numbers" {
  sender = each(untimed_brake, brake)
  log = with_tester.replace("0.02 brake 0202fb", "0.03 brake 0303f9")
  expect listed([sender], log, ["tester"])
    == ["frame 5, line 5, time 0.03, brake: 1 frame dropped after counter 1"]
  expect result_of([sender], log, ["tester"]) == "faults in 1 of 5 frames; 2 frames ignored"
}

const near_0x7e = "0 brake 0000ff\n0 0x7E 00\n0 0x7E0 00\n0 0x7E8 00\n0 0x7e0 00\n0 10x7E0 00\n"

test "a star stands for any ending or none, and case matters" {
  expect listed([untimed_brake], near_0x7e, ["0x7E*", "0x7E0"]) == [
    "frame 5, line 5, time 0, 0x7e0: unknown sender",
    "frame 6, line 6, time 0, 10x7E0: unknown sender",
  ]
  expect result_of([untimed_brake], near_0x7e, ["0x7E*", "0x7E0"])
    == "faults in 2 of 6 frames; 3 frames ignored"
  expect sender_lines(written([untimed_brake], near_0x7e, ["0x7E*", "0x7E0"]).1)
    .ends_with("(other): 5 frames (2 from an unknown sender, 3 ignored)\n")
  expect result_of([untimed_brake], near_0x7e, ["0x7E0*"])
    == "faults in 4 of 6 frames; 1 frame ignored"
}

test "an unreadable line isn't ignored, whatever name is on it, and nor is another stranger" {
  log = "0.00 brake 0000ff\n0.01 tester zz\n0.02 tester\n0.03 tester2 00\n"
  expect listed([untimed_brake], log, ["tester"])
    == ["frame 2, line 2: unreadable", "frame 4, line 4, time 0.03, tester2: unknown sender"]
  expect result_of([untimed_brake], log, ["tester"]) == "faults in 2 of 4 frames; 1 frame ignored"
  expect listed([brake], "1000000000000 tester 00", ["tester"]) == ["frame 1, line 1: unreadable"]
}

test "the schema's own senders are checked, though an entry fits them" {
  log = with_tester + "\n0.02 brake 0202fb"
  ignore: IgnoreList = [each("brake", "br*", "*"), "tester"]
  expect listed([untimed_brake], log, ignore) == ["frame 6, line 6, time 0.02, brake: replay"]
  expect result_of([untimed_brake], log, ignore) == "faults in 1 of 6 frames; 2 frames ignored"
}

test "an ignored frame starts or ends the log, so it can't hide a silence" {
  log = "0 tester 00\n" + messages(50, 51) + "3600 tester 00\n"
  expect listed([brake], log, ["tester"]) == [
    "frame 2, line 2, time 0.50, brake: silent for the first 0.500000 s",
    "frame 3, line 3, time 0.51, brake: silent for the last 3599.490000 s",
  ]
  expect result_of([brake], log, ["tester"])
    == "no faults in 4 frames, but 2 silences; 2 frames ignored"
  expect result_of([brake], log + "?", ["tester"])
    == "faults in 1 of 5 frames, and 2 silences; 2 frames ignored"
}

test "a log of nothing but ignored frames doesn't conform" {
  expect result_of([brake], "0 tester 00\n".repeat(1000), ["*"])
    == "no faults in 1,000 frames, but 1 sender sent nothing; 1,000 frames ignored"
  expect result_of([brake], "", ["*"]) == "the log has no frames"
}

test "a report's last column is `ignored` if the list has an entry, even one that fits no frame" {
  expect written([untimed_brake], with_tester, ["tester"]).0.lines()[3..7] == [
    "sender   frames  ok  unreadable  unknown  length  checksum  replay  stuck  after-gap  dropped  ignored",
    "brake         3   3           0        0       0         0       0      0          0        0        0",
    "(other)       2   0           0        0       0         0       0      0          0        0        2",
    "(total)       5   3           0        0       0         0       0      0          0        0        2",
  ]
  expect written([brake], with_tester, ["tester"]).0.lines()[3..7] == [
    "sender   frames  ok  unreadable  unknown  length  checksum  replay  stuck  after-gap  dropped  early  late  silences  ignored",
    "brake         3   3           0        0       0         0       0      0          0        0      0     0         0        0",
    "(other)       2   0           0        0       0         0       0      0          0        0      0     0         0        2",
    "(total)       5   3           0        0       0         0       0      0          0        0      0     0         0        2",
  ]

  text = written([untimed_brake], with_tester, ["gateway"]).0
  expect text.contains("dropped  ignored\n") and text.ends_with("Result: faults in 2 of 5 frames\n")
}

test "an empty list gives the same report as none" {
  (senders, log) = ([each(untimed_brake, brake)], each(with_tester, every_fault))
  expect written(senders, log, []) == written(senders, log)
  expect not written(senders, log, []).0.contains("ignored")
}

const outsiders: IgnoreList = ["gateway", "tester"]

test "a line that's out of time order doesn't hide a silence at the end" {
  log = "0.00 brake 0000ff\n0.01 brake 0101fd\n3600 gateway 00\n0.005 tester 02"
  expect listed([brake], log, outsiders)
    == ["frame 2, line 2, time 0.01, brake: silent for the last 3599.990000 s"]
  expect result_of([brake], log, outsiders)
    == "no faults in 4 frames, but 1 silence; 2 frames ignored"
}

test "a line that's out of time order doesn't hide a silence at the start" {
  log = "5.00 tester 02\n0 gateway 00\n5.00 brake 0000ff\n5.01 brake 0101fd"
  expect listed([brake], log, outsiders)
    == ["frame 3, line 3, time 5.00, brake: silent for the first 5.000000 s"]
  expect result_of([brake], log, outsiders)
    == "no faults in 4 frames, but 1 silence; 2 frames ignored"
}

test "a silence is listed at the first of a sender's earliest frames, or the last of its latest" {
  log = "1.00 brake 0000ff\n".repeat(2)
    + "1.01 brake 0101fd\n".repeat(2)
    + "1.005 brake 0101fd\n2 gateway 00\n0 tester 02"
  expect listed([brake], log, outsiders) == [
    "frame 2, line 2, time 1.00, brake: replay",
    "frame 4, line 4, time 1.01, brake: replay",
    "frame 5, line 5, time 1.005, brake: replay",
    "frame 1, line 1, time 1.00, brake: silent for the first 1.000000 s",
    "frame 4, line 4, time 1.01, brake: silent for the last 0.990000 s",
  ]
  expect result_of([brake], log, outsiders)
    == "faults in 3 of 7 frames, and 2 silences; 2 frames ignored"
}

fn capture(sender: Str, first: Int, last: Int) -> Text {
  List
    .filled_by(last - first + 1, i => message(first + i, byte: (first + i) % 256, sender: sender))
    .join("")
}

test "two captures that are joined in one file only conform if both senders last throughout" {
  (senders, all_of_brake) = ([brake, Sender { ..brake, name: "steer" }], capture("brake", 0, 999))
  died = all_of_brake + capture("steer", 0, 99)
  expect listed(senders, died)
    == ["frame 1100, line 1100, time 0.99, steer: silent for the last 9.000000 s"]
  expect result_of(senders, died, none) == "no faults in 1,100 frames, but 1 silence"
  expect listed(senders, capture("steer", 900, 999) + all_of_brake)
    == ["frame 1, line 1, time 9.00, steer: silent for the first 9.000000 s"]
  expect result_of(senders, all_of_brake + capture("steer", 0, 999), none)
    == "conforms, with no faults in 2,000 frames"
}

test "a log with a gap, a late frame, a stranger, a tester and a silence has each in its place" {
  steer = Sender {
    ..brake,
    name: "steer",
    checksum_byte: 0,
    counter_byte: 2,
    counter_nibble: :high,
  }

  log = "0 tester 00\n0.02 steer 0f00f0\n0.03 steer ff0000\n0.054 steer df0020\n0.06 horn 00"
  (text, summary) = written([steer, untimed_brake], log, ["tester"])
  expect text == """
    frame 4, line 4, time 0.054, steer: 1 frame dropped after counter 0
    frame 4, line 4, time 0.054, steer: late by 0.004000 s
    frame 5, line 5, time 0.06, horn: unknown sender
    frame 2, line 2, time 0.02, steer: silent for the first 0.020000 s

    Tally
    sender   frames  ok  unreadable  unknown  length  checksum  replay  stuck  after-gap  dropped  early  late  silences  ignored
    steer         3   2           0        0       0         0       0      0          1        1      0     0         1        0
    brake         0   0           0        0       0         0       0      0          0        0      0     0         0        0
    (other)       2   0           0        1       0         0       0      0          0        0      0     0         0        1
    (total)       5   2           0        1       0         0       0      0          1        1      0     0         1        1

    Result: faults in 2 of 5 frames, and 1 silence; 1 frame ignored

    """
  expect sender_lines(summary).lines() == [
    "steer: 3 frames (2 ok, 1 after a gap), and 1 dropped, and 1 silence",
    "brake: sent nothing",
    "(other): 2 frames (1 from an unknown sender, 1 ignored)",
  ]
}
