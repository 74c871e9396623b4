// The counts that a report's table and a mail show, in their order, and what each is called.
import ./tally { Tally }

// Which schemas' reports have a column for a count.
pub type ShownFor = every_schema | periods | ignore_list

pub data Count {
  amount: Int,
  title: Str,
  words: Str? = none,  // what a mail calls these frames, if they're one of the parts of `frames`
  shown_for: ShownFor = :every_schema,
}

pub fn of(tally: Tally) -> List<Count> {
  [
    Count { amount: tally.frames(), title: "frames" },
    Count { amount: tally.ok, title: "ok", words: "ok" },
    Count { amount: tally.unreadable, title: "unreadable", words: "unreadable" },
    Count { amount: tally.unknown_sender, title: "unknown", words: "from an unknown sender" },
    Count { amount: tally.wrong_length, title: "length", words: "of the wrong length" },
    Count { amount: tally.bad_checksum, title: "checksum", words: "with a bad checksum" },
    Count { amount: tally.replay, title: "replay", words: "replayed" },
    Count { amount: tally.stuck_counter, title: "stuck", words: "with a stuck counter" },
    Count { amount: tally.after_gap, title: "after-gap", words: "after a gap" },
    Count { amount: tally.dropped, title: "dropped" },
    Count { amount: tally.early, title: "early", words: "early", shown_for: :periods },
    Count { amount: tally.late, title: "late", words: "late", shown_for: :periods },
    Count { amount: tally.silences, title: "silences", shown_for: :periods },
    Count { amount: tally.ignored, title: "ignored", words: "ignored", shown_for: :ignore_list },
  ]
}
