// Puts a log's tally into words, for the result of a run and the text of a mail.
import ./counts
import ./tally { Summary, Tally }

// The outcome in a few words. A log only conforms if every sender was heard from.
pub fn verdict(summary: Summary) -> Text {
  spec has_faults = summary.total.ok + summary.total.ignored < summary.total.counted()
  spec all_were_heard = summary.total.counted() != 0
    and every sender in summary.senders { sender.tally.counted() != 0 }
  claim result.starts_with("conforms")
    == (all_were_heard and not has_faults and summary.total.silences <= 0)

  ignored = summary.total.ignored
  also = if ignored > 0 { "; {ignored.with_noun("frame", "frames")} ignored" } else { "" }
  outcome_of_checks(summary) + also
}

fn outcome_of_checks(summary: Summary) -> Text {
  (frames, faulty) = (summary.total.frames(), summary.total.faulty_frames())
  (counted, also) = (frames.with_noun("frame", "frames"), and_silences(summary.total))
  absent = summary.senders.count(sender => sender.tally.frames() == 0)
  if frames == 0 { return "the log has no frames" }
  if faulty > 0 { return "faults in {faulty.with_commas()} of {counted}{also}" }
  if absent > 0 {
    return "no faults in {counted}, but {absent.with_noun("sender", "senders")} sent nothing{also}"
  }

  if summary.total.silences > 0 {
    return "no faults in {counted}, but {summary.total.silences.with_noun("silence", "silences")}"
  }

  "conforms, with no faults in {counted}"
}

// The tally as a line for each sender, for a mail's text, where a table's columns wouldn't line up.
pub fn sender_lines(summary: Summary) -> Text {
  var lines = summary.senders.map(sender => "{sender.name}: {in_words(sender.tally)}\n")
  others = summary.others()
  if others.frames() > 0 { lines.push("(other): {in_words(others)}\n") }
  lines.join("")
}

fn in_words(tally: Tally) -> Text {
  if tally.frames() == 0 { return "sent nothing" }
  listed = counts.of(tally)
    .filter(count => count.amount > 0)
    .filter_map(count => count.words.map(words => "{count.amount.with_commas()} {words}"))
  dropped = if tally.dropped > 0 { ", and {tally.dropped.with_commas()} dropped" } else { "" }
  "{tally.frames().with_noun("frame", "frames")} ({listed.join(", ")}){dropped}{and_silences(tally)}"
}

fn and_silences(tally: Tally) -> Text {
  if tally.silences > 0 { ", and {tally.silences.with_noun("silence", "silences")}" } else { "" }
}
