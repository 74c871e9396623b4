// The words of the three mails that a finished run can lead to.
import ./access { Work }
import ./state { Failure, RunId }
import ./tally { Summary }
import ./wording

pub data Letter { subject: Text, text: Text }

pub fn about_failure(work: Work, failure: Failure) -> Letter {
  Letter {
    subject: subject_for(work, failure.explanation),
    text: "This log was {failure.explanation}.\n",
  }
}

// `cover` goes with the report, and `summary` goes in its place.
pub data ResultLetters { cover: Letter, summary: Letter }

pub fn about_result(work: Work, id: RunId, found: Summary) -> ResultLetters {
  verdict = wording.verdict(found)
  subject = subject_for(work, verdict)
  opening = "Result: {verdict}\n\n{wording.sender_lines(found)}\n"
  path = "/teams/{id.team}/logs/{id.log}/runs/{id.run}/report"
  note = "The full report is too large or couldn't be mailed. Download it from the service:"
  ResultLetters {
    cover: Letter { subject, text: "{opening}The full report is attached.\n" },
    summary: Letter { subject, text: "{opening}{note}\n{path}\n" },
  }
}

fn subject_for(work: Work, outcome: Str) -> Text {
  "{work.log.name}, schema version {work.run.schema_version}: {outcome}"
}
