// Mails a finished run's summary and report to the engineer who asked for it.
import error
import gzip
import smtp
import server/attachments
import server/http
import server/jobs
import server/mail { BodyWriter }
import server/rules
import server/saved_state { Tx }
import ./access { Work }
import ./outbox { Outbox }
import ./report
import ./state { database, Delivery, Findings, Run, RunId, State }
import ./stored_files

// A report up to this size is attached as text, which a mail program can show.
const max_plain_bytes = 1 << 20

// Once a report's mail has been failing for this long, the summary may go in its place.
const time_to_keep_trying = 1h

// A slow relay mustn't use up the whole try, or the summary would never get its turn. This allows
// 15 minutes for sending a report, and 10 for the relay to confirm it.
const report_timeout = 25m

data Mails {}

Mails is jobs.Queue {
  name = "mails"
  Value = RunId
}

// Call this in the change that finishes the run.
pub fn queue_mail(edit tx: Tx, id: RunId) { Mails {}.add(edit tx, id.team, id) }

pub fn add_background_work(edit router: http.Router<Text>, outbox: Outbox) {
  from outbox

  options = jobs.Options { try_timeout: report_timeout * 2 + mail.try_timeout }
  router.background(
    () => Mails {}.run(database, :one_peer, job => try_mail(outbox, job), save_delivery, options)
  )
}

fn save_delivery(edit state: State, edit _tx: Tx, id: RunId, delivery: Delivery) {
  access.update_run(edit state, id, run => {
    if not run.is_awaiting_mail() { panic("a run's mail is queued once, as it finishes") }
    run.delivery = delivery
  })
}

fn try_mail(outbox: Outbox, job: jobs.Job<RunId>) -> Delivery {
  deliver(outbox, job.value, job.is_last_try) catch e {
    if not is_wanted(job.value) { return :not_sent }
    if not job.is_last_try {
      save_first_failure(job.value)
      fail e
    }

    Log.line("gave up on mailing a report: {e}")
    :not_sent
  }
}

// The queue counts its 3 days from the first failure too, but doesn't tell a job when that was.
fn save_first_failure(id: RunId) {
  work = access.work_for(database.state(), id) else return
  if work.run.first_mail_failure is not none { return }
  database.change(rules.no_caller(), (state, tx) => {
    now = tx.now
    access.update_run(edit state, id, run => {
      if run.is_awaiting_mail() { run.first_mail_failure = run.first_mail_failure else now }
    })

    tx.allow_when_full()
  })
}

// A relay can take minutes over a mail, so each send asks this again just before it completes one.
fn is_wanted(id: RunId) -> Bool {
  state = database.state()
  access.work_for(state, id) is some(work) and state.is_in_team(work.run.engineer, id.team)
}

fn deliver(outbox: Outbox, id: RunId, is_last_try: Bool) -> Delivery {
  work = access.work_for(database.state(), id) else return :not_sent
  if not is_wanted(id) { return :not_sent }
  member = database.members().get(work.run.engineer) else panic("accounts are never removed")
  to = smtp.Address.parse_international(member.name) else panic("a code was mailed to this address")

  match work.run.stage {
    :queued | :written(_) => panic("a run's mail is queued as it finishes")
    :failed(failure) => {
      message = outbox.compose(
        to,
        subject(work, failure.explanation),
        "This log was {failure.explanation}.\n",
      )
      send_without_report(outbox, id, message)
    }
    :done(file, findings) => {
      verdict = report.verdict(findings.summary)
      text = "Result: {verdict}\n\n{report.sender_lines(findings.summary)}\n"
      message = outbox.compose(to, subject(work, verdict), text)
      path = "/teams/{id.team}/logs/{id.log}/runs/{id.run}/report"
      note = "The full report is too large or couldn't be mailed. Download it from the service:\n{path}\n"
      summary = smtp.Mail { ..message, text: text + note }
      match send_with_report(outbox, id, copy message, file, findings) {
        :sent => :sent
        :refused => send_without_report(outbox, id, summary)
        :not_begun(e) | :failed(e) if is_last_try => {
          Log.line("gave up on attaching a report: {e}")
          send_without_report(outbox, id, summary)
        }
        :failed(e) if is_overdue(work.run) => {
          Log.line("a report's mail has been failing for an hour, so its summary is tried: {e}")
          if send_without_report(outbox, id, summary) is :not_sent { fail e }

          // The relay may have been failing on all mail until a moment ago.
          again = send_with_report(outbox, id, message, file, findings)
          if again is :sent { :sent } else { :sent_without_report }
        }
        :not_begun(e) | :failed(e) => fail e
      }
    }
  }
}

fn is_overdue(run: Run) -> Bool {
  run.first_mail_failure is some(first) and Clock.now() - first >= time_to_keep_trying
}

fn subject(work: Work, outcome: Str) -> Text {
  "{work.log.name}, schema version {work.run.schema_version}: {outcome}"
}

// How a try at mailing a report ended. The last two are worth another try.
type Attempt =
  | sent
  | refused                 // It's too large, or the relay has refused it for good.
  | not_begun(error.Error)  // The relay saw none of it, so the report isn't the trouble.
  | failed(error.Error)

fn send_with_report(
  outbox: Outbox,
  id: RunId,
  take message: smtp.Mail,
  file: attachments.File,
  findings: Findings,
) -> Attempt {
  if file.blob.size > outbox.max_attachment_bytes { return :refused }

  message.text.add("The full report is attached.\n")
  message.message_id = outbox.message_id("{id.run}.report")
  is_plain = findings.text_bytes <= min(max_plain_bytes, outbox.max_attachment_bytes)
  sent = mail.send_with(outbox.relay, message, mail.Options { timeout: report_timeout }, body => {
    if is_plain { attach_text(edit body, file) } else { attach_compressed(edit body, file) }
    if not is_wanted(id) { fail error.other("the mail is no longer wanted") }
  }) catch e {
    return :failed(e)
  }

  // A relay may word a ban on attachments as it does a sending limit, which `verdict` would retry.
  // The summary tells them apart: if that's refused too, the next try has the report again.
  if sent is :rejected(receipt) {
    Log.line("the relay refused a report with {receipt.code}")
    return :refused
  }

  was_begun = sent is not :retry(receipt) or receipt.stage is :body | :end_of_data
  jobs.require_sent(mail.verdict(sent)) catch e {
    return if was_begun { :failed(e) } else { :not_begun(e) }
  }

  :sent
}

fn attach_text(edit body: BodyWriter, file: attachments.File) {
  var packed = stored_files.Reader(file), unpacker = gzip.Decompressor.new(:gzip, max_plain_bytes)
  body.attach(
    smtp.Attachment { name: "report.txt", media_type: "text/plain", charset: "utf-8", bytes: [] },
    to => {
      loop {
        chunk = unpacker.next(() => packed.next()) catch gzip.Error(e) {
          fail error.other("a stored report is damaged: {e}")
        }

        to.write(chunk else break)
      }
    },
  )
}

fn attach_compressed(edit body: BodyWriter, file: attachments.File) {
  var packed = stored_files.Reader(file)
  body.attach(
    smtp.Attachment { name: "report.txt.gz", media_type: "application/gzip", bytes: [] },
    to => {
      while packed.next() is some(chunk) { to.write(chunk) }
    },
  )
}

fn send_without_report(outbox: Outbox, id: RunId, take message: smtp.Mail) -> Delivery {
  message.message_id = outbox.message_id("{id.run}.summary")
  verdict = mail.try_send_smtp_if(outbox.relay, "", message, () => is_wanted(id))
  if verdict is :give_up(reason, _) {
    Log.line("the relay refused a mail: {reason}")
    return :not_sent
  }

  jobs.require_sent(verdict)
  :sent_without_report
}
