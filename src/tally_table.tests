import ./samples { brake, chassis }
import ./tally { SenderTally }
import ./wording { sender_lines }

// No two counts are the same, so that columns can't be swapped unnoticed.
test "each count is shown under its own name" {
  tally = Tally {
    ok: 1,
    wrong_length: 4,
    bad_checksum: 5,
    replay: 6,
    stuck_counter: 7,
    after_gap: 8,
    dropped: 9,
  }

  summary = Summary {
    total: Tally { ..tally, unreadable: 2, unknown_sender: 3 },
    senders: [SenderTally { name: "brake", tally }],
  }

  expect lay_out(summary, Columns(Schema { senders: chassis })).lines() == [
    "sender   frames  ok  unreadable  unknown  length  checksum  replay  stuck  after-gap  dropped",
    "brake        31   1           0        0       4         5       6      7          8        9",
    "(other)       5   0           2        3       0         0       0      0          0        0",
    "(total)      36   1           2        3       4         5       6      7          8        9",
  ]
  expect sender_lines(summary).lines() == [
    "brake: 31 frames (1 ok, 4 of the wrong length, 5 with a bad checksum, 6 replayed, "
      + "7 with a stuck counter, 8 after a gap), and 9 dropped",
    "(other): 5 frames (2 unreadable, 3 from an unknown sender)",
  ]
}

test "under a schema with a period, the tally has the counts of timing too" {
  tally = Tally { ok: 1, dropped: 2, early: 3, late: 4, silences: 5 }
  summary = Summary { total: tally, senders: [SenderTally { name: "brake", tally }] }
  expect lay_out(summary, Columns(Schema { senders: [brake] }))
      .lines()
      .map(line => line.words().list().join(" "))
    == [
      "sender frames ok unreadable unknown length checksum replay stuck after-gap dropped early late silences",
      "brake 8 1 0 0 0 0 0 0 0 2 3 4 5",
      "(other) 0 0 0 0 0 0 0 0 0 0 0 0 0",
      "(total) 8 1 0 0 0 0 0 0 0 2 3 4 5",
    ]
  expect sender_lines(summary)
    == "brake: 8 frames (1 ok, 3 early, 4 late), and 2 dropped, and 5 silences\n"
}
