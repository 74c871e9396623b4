// The senders and logs that tests of a report share, and a way to write one.
import ./report { Writer }
import ./schema { IgnoreList, Schema, Sender }
import ./tally { Summary }
import ./wording

// `faults` has the lines of `text` that list a fault or a silence.
pub data Report { text: Text, faults: List<Text>, summary: Summary, verdict: Text }

pub fn report_on(
  senders: [Sender],
  log: [u8],
  ignore: IgnoreList? = none,
  chunk_size: Int = 4096,
) -> Report {
  var writer = Writer(Schema { senders, ignore }), text = ""
  for chunk in log.chunks(chunk_size) { text.add(writer.add(chunk)) }
  text.add(writer.finish())
  faults = text.lines().filter(line => line.starts_with("frame ")).map(line => "{line}")
  summary = writer.summary()
  Report { text, faults, summary, verdict: wording.verdict(summary) }
}

pub const untimed_brake = Sender { name: "brake", length: 3, checksum_byte: 2, counter_byte: 0 }
pub const brake = Sender { ..untimed_brake, period_ms: 10 }
pub const horn = Sender { ..untimed_brake, name: "horn" }

pub const chassis: List<Sender> = [
  untimed_brake,
  Sender { name: "steer", length: 2, checksum_byte: 1, counter_byte: 0 },
]

pub const every_fault = """
  # rig 4
  0.00 brake 0f11df
  0.01 steer 07f8
  0.02 brake 0011ee

  0.03 brake 0011ee
  0.04 brake 0211ec
  0.05 brake 0212eb
  0.06 steer 0800
  0.07 steer 0cf300
  0.08 horn 00
  ???
  """

// Message i has the time i/100, the counter i mod 16 and the data byte i mod 256, unless it's
// told otherwise.
pub fn message(i: Int, time: Str? = none, byte: Int? = none, sender: Str = "brake") -> Text {
  (counter, value) = (i % 16, byte else (i % 256))
  usual_time = "{i / 100}.{(i % 100).zero_pad(2)}"
  hex = "{counter.hex(2)}{value.hex(2)}{(255 - (counter + value) % 256).hex(2)}"
  "{time else usual_time[..]} {sender} {hex}\n"
}

pub fn messages(
  first: Int,
  last: Int,
  time: Str? = none,
  byte: Int? = none,
  sender: Str = "brake",
) -> Text {
  List.filled_by(last - first + 1, i => message(first + i, time, byte, sender)).join("")
}
