// Decides when a finished run's report is mailed, when its summary goes in the report's place, and
// when the mail is given up. letters.stet words the mails, and courier.stet sends them.
import server/http
import server/jobs
import server/mail
import server/rules
import server/saved_state { Tx }
import ./access { Work }
import ./courier { Courier, report_timeout }
import ./letters { Letter, ResultLetters }
import ./outbox { Outbox }
import ./state { database, Delivery, Run, RunId, State }

// Both of these count from a mail's first failure.
const summary_after = 1h
const give_up_after = 72h

// The longest try is an overdue one, which sends the report, the summary and the report again.
const longest_try = report_timeout + mail.try_timeout + report_timeout

data Mails {}

Mails is jobs.Queue {
  name = "mails"
  Value = RunId
}

// Call this in the change that finishes the run.
pub fn queue_mail(edit tx: Tx, id: RunId) { Mails {}.add(edit tx, id.team, id) }

pub fn add_background_work(edit router: http.Router<Text>, outbox: Outbox) {
  from outbox

  options = jobs.Options { try_timeout: longest_try, give_up: :after(give_up_after) }
  router.background(
    () => Mails {}.run(database, :one_peer, job => try_mail(outbox, job), save_delivery, options)
  )
}

// Returns what became of the mail, or fails so that the queue will try it again.
fn try_mail(outbox: Outbox, job: jobs.Job<RunId>) -> Delivery {
  work = access.work_for(database.state(), job.value) else return :not_sent
  courier = Courier { outbox, id: job.value, engineer: work.run.engineer }
  if not courier.is_wanted() { return :not_sent }

  deliver(courier, work, job.is_last_try) catch e {
    if not courier.is_wanted() { return :not_sent }
    if job.is_last_try {
      Log.line("gave up on mailing a report: {e}")
      return :not_sent
    }

    if work.run.first_mail_failure is none { save_first_failure(job.value) }
    fail e
  }
}

// Each try begins with the report, if the run has one.
fn deliver(courier: Courier, work: Work, is_last_try: Bool) -> Delivery {
  (file, findings) = match work.run.stage {
    :queued | :written(_) => panic("a run's mail is queued as it finishes")
    :failed(failure) => return deliver_alone(courier, letters.about_failure(work, failure))
    :done(file, findings) => (file, findings)
  }

  ResultLetters { cover, summary } = letters.about_result(work, courier.id, findings.summary)
  attempt = courier.send_with_report(cover, file, findings)
  match (attempt, phase_now(work.run, is_last_try)) {
    (:accepted, _) => :sent
    (:refused, _) => deliver_alone(courier, summary)
    (:not_begun(e), :first_hour | :overdue) | (:failed(e), :first_hour) => fail e
    (:failed(e), :overdue) => {
      Log.line("a report's mail has been failing for an hour, so its summary is tried: {e}")
      if not courier.send(summary) { fail e }

      // The relay may have been failing on all mail until a moment ago.
      again = courier.send_with_report(cover, file, findings)
      if again is :accepted { :sent } else { :sent_without_report }
    }
    (:not_begun(e) | :failed(e), :last_try) => {
      Log.line("gave up on attaching a report: {e}")
      deliver_alone(courier, summary)
    }
  }
}

// There's nothing smaller to fall back on, so the mail is given up if the relay refuses this.
fn deliver_alone(courier: Courier, letter: Letter) -> Delivery {
  if courier.send(letter) { :sent_without_report } else { :not_sent }
}

// How long a mail has been failing. One that hasn't failed yet is in its first hour.
type Phase = first_hour | overdue | last_try

fn phase_now(run: Run, is_last_try: Bool) -> Phase {
  if is_last_try { return :last_try }
  first_failure = run.first_mail_failure else return :first_hour
  if Clock.now() - first_failure >= summary_after { :overdue } else { :first_hour }
}

// The queue knows when a job first failed, but doesn't tell the job.
fn save_first_failure(id: RunId) {
  database.change(rules.no_caller(), (state, tx) => {
    now = tx.now
    access.update_run(edit state, id, run => {
      if run.is_awaiting_mail() { run.first_mail_failure = run.first_mail_failure else now }
    })

    tx.allow_when_full()
  })
}

fn save_delivery(edit state: State, edit _tx: Tx, id: RunId, delivery: Delivery) {
  access.update_run(edit state, id, run => {
    if not run.is_awaiting_mail() { panic("a run's mail is queued once, as it finishes") }
    run.delivery = delivery
  })
}
