import ./samples { brake, chassis, every_fault, Report, report_on, untimed_brake }
import ./schema { Sender }
import ./wording { sender_lines }

test "the report lists each fault with its frame number, however the log is split" {
  log = every_fault.replace("\n", each("\n", "\r\n")) + each("", "\n")
  expect report_on(chassis, log, chunk_size: each(1, 7, 4096)).text == """
    frame 4, line 6, time 0.03, brake: replay
    frame 5, line 7, time 0.04, brake: 1 frame dropped after counter 0
    frame 6, line 8, time 0.05, brake: stuck counter, repeated with a different payload
    frame 7, line 9, time 0.06, steer: bad checksum, 00 instead of f7
    frame 8, line 10, time 0.07, steer: wrong length, 3 bytes instead of 2
    frame 8, line 10, time 0.07, steer: 3 frames dropped after counter 8
    frame 9, line 11, time 0.08, horn: unknown sender
    frame 10, line 12: unreadable

    Tally
    sender   frames  ok  unreadable  unknown  length  checksum  replay  stuck  after-gap  dropped
    brake         5   2           0        0       0         0       1      1          1        1
    steer         3   1           0        0       1         1       0      0          0        3
    (other)       2   0           1        1       0         0       0      0          0        0
    (total)      10   3           1        1       1         1       1      1          1        4

    Result: faults in 7 of 10 frames

    """
}

test "a log with a gap, a late frame, a stranger, a tester and a silence has each in its place" {
  steer = Sender {
    ..brake,
    name: "steer",
    checksum_byte: 0,
    counter_byte: 2,
    counter_nibble: :high,
  }

  log = "0 tester 00\n0.02 steer 0f00f0\n0.03 steer ff0000\n0.054 steer df0020\n0.06 horn 00"
  Report { text, summary, .. } = report_on([steer, untimed_brake], log, ["tester"])
  expect text == """
    frame 4, line 4, time 0.054, steer: 1 frame dropped after counter 0
    frame 4, line 4, time 0.054, steer: late by 0.004000 s
    frame 5, line 5, time 0.06, horn: unknown sender
    frame 2, line 2, time 0.02, steer: silent for the first 0.020000 s

    Tally
    sender   frames  ok  unreadable  unknown  length  checksum  replay  stuck  after-gap  dropped  early  late  silences  ignored
    steer         3   2           0        0       0         0       0      0          1        1      0     0         1        0
    brake         0   0           0        0       0         0       0      0          0        0      0     0         0        0
    (other)       2   0           0        1       0         0       0      0          0        0      0     0         0        1
    (total)       5   2           0        1       0         0       0      0          1        1      0     0         1        1

    Result: faults in 2 of 5 frames, and 1 silence; 1 frame ignored

    """
  expect sender_lines(summary).lines() == [
    "steer: 3 frames (2 ok, 1 after a gap), and 1 dropped, and 1 silence",
    "brake: sent nothing",
    "(other): 2 frames (1 from an unknown sender, 1 ignored)",
  ]
}

test "a line that's too long is one unreadable frame" {
  long = "x".repeat(2 * 65_536)
  text = report_on(chassis, "{long}\n0 steer 00ff\n{long}", chunk_size: each(1000, 1_000_000)).text
  expect text.starts_with("frame 1, line 1: unreadable\nframe 3, line 3: unreadable\n\n")
  expect text.ends_with("faults in 2 of 3 frames\n")
}

test "a line of exactly 64 KiB is read, whatever it ends with, and a longer one isn't" {
  line = each("0 steer 00ff", "# rig 4", "")
  (ending, chunk_size) = (each("", "\n", "\r\n"), each(1000, 65_536, 65_537, 1_000_000))
  longest = line.pad_end(65_536)
  (as_read, unreadable) = (report_on(chassis, line), report_on(chassis, "?"))
  expect report_on(chassis, longest + ending, chunk_size: chunk_size) == as_read
  expect report_on(chassis, longest + " " + ending, chunk_size: chunk_size) == unreadable
  expect report_on(chassis, longest + "\r " + ending, chunk_size: chunk_size) == unreadable
}

type Piece = frame | comment_mark | newline | blank | byte(u8)
type ChunkSize = Int where 1 <= it <= 50

test "whatever a log holds, each frame is tallied once" (pieces: List<Piece>, size: ChunkSize) {
  var log = List<u8>()
  for piece in pieces {
    match piece {
      :frame => log.extend("0 steer 00ff")
      :comment_mark => log.push('#')
      :newline => log.push('\n')
      :blank => log.push(' ')
      :byte(byte) => log.push(byte)
    }
  }

  total = report_on(chassis, log, chunk_size: size).summary.total
  lines = log.split('\n').list().map(line => line.trim())
  expect total.frames() == lines.count(line => line.size > 0 and line[0] != '#')
}
