import json

test checksum {
  []                 => 0xff
  [0x01, 0x02, 0x03] => 0xf9
  [0xff]             => 0x00
  [0xff, 0x01]       => 0xff
  [0x80, 0x80, 0x81] => 0x7e
}

fn sender(counter_nibble: Nibble) -> Sender {
  Sender { name: "brake", length: 4, checksum_byte: 1, counter_byte: 2, counter_nibble }
}

test "a checksum covers the bytes on both sides of it, and not itself" {
  expect sender(:low).checksum_for([0x01, each(0x00, 0x77), 0x02, 0x03]) == 0xf9
}

test "the counter is one half of its byte, and the other half is payload" {
  frame: List<u8> = [0x11, 0x22, 0xa5, 0x44]
  expect sender(:low).counter_in(frame) == some(5)
  expect sender(:low).payload_of(frame) == [0x11, 0, 0xa0, 0x44]
  expect sender(:high).counter_in(frame) == some(10)
  expect sender(:high).payload_of(frame) == [0x11, 0, 0x05, 0x44]
  expect sender(:low).counter_in(frame[..2]) is none
}

const brake = `{"name":"brake","length":4,"checksum_byte":3,"counter_byte":0}`

fn is_accepted(senders: [Str]) -> Bool {
  json.try_decode<Schema>(`{"senders":[` + senders.join(",") + "]}") is not none
}

test "a schema that no frame could follow is refused" {
  expect is_accepted([brake, brake.replace("brake", "0x1A0")])
  expect not is_accepted([])
  expect not is_accepted([brake, brake])
  expect not is_accepted([brake.replace("brake", each("", "a b", "#a"))])
  expect not is_accepted([brake.replace(":3", each(":4", ":0", ":-1"))])
  expect not is_accepted([brake.replace(":0", ":4")])
}
