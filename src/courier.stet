// Hands a run's mail to the relay, addressed to the engineer who asked for the run.
import error
import gzip
import smtp
import server/attachments
import server/jobs
import server/mail { BodyWriter }
import ./letters { Letter }
import ./outbox { Outbox }
import ./state { database, Findings, RunId }
import ./stored_files

// A report up to this size is attached as text, which a mail program can show.
const max_plain_bytes = 1 << 20

// A slow relay mustn't use up the whole try, or the summary would never get its turn. This allows
// 15 minutes for sending a report, and 10 for the relay to confirm it.
pub const report_timeout = 25m

pub data Courier { outbox: read Outbox, id: RunId, engineer: Text }

// Whether the run is still there, and its engineer is still in the team. A relay can take minutes
// over a mail, so each send asks this again just before it completes one.
pub fn Courier.is_wanted(self) -> Bool {
  state = database.state()
  state.runs.has(@id.key()) and state.is_in_team(@engineer, @id.team)
}

// Returns false if the relay refuses the mail for good, and fails if it's worth another try.
pub fn Courier.send(self, letter: Letter) -> Bool {
  message = @compose(letter, "summary")
  verdict = mail.try_send_smtp_if(@outbox.relay, "", message, () => @is_wanted())
  if verdict is :give_up(reason, _) {
    Log.line("the relay refused a mail: {reason}")
    return false
  }

  jobs.require_sent(verdict)
  true
}

// How an attempt at mailing a report ended. The last two are worth another try.
pub type Attempt =
  | accepted
  | refused                 // It's too large, or the relay has refused it for good.
  | not_begun(error.Error)  // The relay saw none of it, so the report isn't the trouble.
  | failed(error.Error)

pub fn Courier.send_with_report(
  self,
  letter: Letter,
  file: attachments.File,
  findings: Findings,
) -> Attempt {
  if file.blob.size > @outbox.max_attachment_bytes { return :refused }

  message = @compose(letter, "report")
  is_plain = findings.text_bytes <= min(max_plain_bytes, @outbox.max_attachment_bytes)
  options = mail.Options { timeout: report_timeout }
  answer = mail.send_with(@outbox.relay, message, options, body => {
    if is_plain { attach_text(edit body, file) } else { attach_compressed(edit body, file) }
    if not @is_wanted() { fail error.other("the mail is no longer wanted") }
  }) catch e {
    return :failed(e)
  }

  // A relay may word a ban on attachments as it does a sending limit, which `verdict` would retry.
  // The summary tells them apart: if that's refused too, the next try has the report again.
  if answer is :rejected(receipt) {
    Log.line("the relay refused a report with {receipt.code}")
    return :refused
  }

  was_begun = answer is not :retry(receipt) or receipt.stage is :body | :end_of_data
  jobs.require_sent(mail.verdict(answer)) catch e {
    return if was_begun { :failed(e) } else { :not_begun(e) }
  }

  :accepted
}

// A summary may be followed by its report, so `kind` gives each a Message-ID of its own.
fn Courier.compose(self, letter: Letter, kind: Str) -> smtp.Mail {
  member = database.members().get(@engineer) else panic("accounts are never removed")
  to = smtp.Address.parse_international(member.name) else panic("a code was mailed to this address")
  var message = @outbox.compose(to, letter.subject, letter.text)
  message.message_id = @outbox.message_id("{@id.run}.{kind}")
  message
}

fn attach_text(edit body: BodyWriter, file: attachments.File) {
  var packed = stored_files.Reader(file), unpacker = gzip.Decompressor.new(:gzip, max_plain_bytes)
  body.attach(
    smtp.Attachment { name: "report.txt", media_type: "text/plain", charset: "utf-8", bytes: [] },
    to => {
      loop {
        chunk = unpacker.next(() => packed.next()) catch gzip.Error(e) {
          fail error.other("a stored report is damaged: {e}")
        }

        to.write(chunk else break)
      }
    },
  )
}

fn attach_compressed(edit body: BodyWriter, file: attachments.File) {
  var packed = stored_files.Reader(file)
  body.attach(
    smtp.Attachment { name: "report.txt.gz", media_type: "application/gzip", bytes: [] },
    to => {
      while packed.next() is some(chunk) { to.write(chunk) }
    },
  )
}
