// A brake frame is its counter, one byte of data and its checksum. Steering has those in reverse,
// with the counter in the high half of its byte.
const chassis = Schema {
  senders: [
    Sender { name: "brake", length: 3, checksum_byte: 2, counter_byte: 0 },
    Sender { name: "steer", length: 3, checksum_byte: 0, counter_byte: 2, counter_nibble: :high },
  ],
  ignore: ["tester"],
}

fn Checker.check_next(edit self, frame: Frame?) -> Faults { @check(frame, @frames + 1) }

fn faults_in(lines: [Str]) -> List<Faults> {
  var checker = Checker(chassis)
  lines.map(line => checker.check_next(log_lines.parse(line)))
}

test "a frame with two faults has both reported" {
  faults = faults_in(["0 brake 0100fe", "1 brake 040000", "2 brake 0400fb00"])
  expect faults[1] == Faults { format: :bad_checksum(0x00, 0xfb), counter: :gap(1, 2) }
  expect faults[2] == Faults { format: :wrong_length(4, 3), counter: :stuck }
}

test "a damaged frame isn't also reported as dropped" {
  faults = faults_in(["0 brake 0f00f0", each("1 brake 000000", "1 brake 00"), "2 brake 0100fe"])
  expect faults[1].format is not none and faults.all(it => it.counter is none)
}

test "a frame that's too short to have a counter leaves a gap" {
  faults = faults_in(["0 steer ef0010", "1 steer df00", "2 steer cf0030"])
  expect faults[1..] == [Faults { format: :wrong_length(2, 3) }, Faults { counter: :gap(1, 1) }]
}

type Source = brake | steer
type Skip = Int where 1 <= it <= 7

// What happens on a simulated bus.
type Event =
  | send(Source, u8)
  | drop_then_send(Source, Skip)
  | send_twice(Source, u8)
  | corrupt(Source)
  | stranger
  | tester
  | noise

fn frame_from(source: Source, count: Int, value: u8) -> Frame {
  byte = if source is :brake { count % 16 } else { count % 16 * 16 }
  bytes: List<u8> = [u8(byte), value, u8(255 - (byte + Int(value)) % 256)]
  Frame {
    time: "0",
    sender: source.name,
    bytes: if source is :brake { bytes } else { bytes.reversed() },
  }
}

test "the tally says what happened on the bus" (events: List<Event>) {
  var checker = Checker(chassis), counts = [14, 3], expected = [Tally { ok: 1 }, Tally { ok: 1 }]
  var strangers = 0, testers = 0, noise = 0
  for source in Source.all {
    _ = checker.check_next(frame_from(source, counts[Int(source)], 0))
  }

  for event in events {
    match event {
      :send(source, value) | :send_twice(source, value) => {
        counts[Int(source)] += 1
        frame = frame_from(source, counts[Int(source)], value)
        expect checker.check_next(frame) == Faults {}
        expected[Int(source)].ok += 1
        if event is :send_twice(_, _) {
          expect checker.check_next(frame) == Faults { counter: :replay }
          expected[Int(source)].replay += 1
        }
      }
      :drop_then_send(source, skipped) => {
        counts[Int(source)] += skipped + 1
        _ = checker.check_next(frame_from(source, counts[Int(source)], 0))
        expected[Int(source)].after_gap += 1
        expected[Int(source)].dropped += skipped
      }
      :corrupt(source) => {
        counts[Int(source)] += 1
        var frame = frame_from(source, counts[Int(source)], 0)
        frame.bytes[1] = 1
        _ = checker.check_next(frame)
        expected[Int(source)].bad_checksum += 1
      }
      :stranger => {
        _ = checker.check_next(Frame { time: "0", sender: "horn", bytes: [] })
        strangers += 1
      }
      :tester => {
        _ = checker.check_next(Frame { time: "0", sender: "tester", bytes: [] })
        testers += 1
      }
      :noise => {
        _ = checker.check_next(none)
        noise += 1
      }
    }
  }

  Summary { total, senders } = checker.summary()
  expect senders.map(it => it.tally) == expected
  expect total.unknown_sender == strangers
    and total.unreadable == noise
    and total.ignored == testers
  expect total.dropped == expected.sum(it => it.dropped) and total.ok == expected.sum(it => it.ok)
}
