// Signing up, logging in and logging out. An account is named by the address that its reports go
// to, so whoever signs up has to show that the address is theirs.
import error
import json { Json }
import smtp
import server/account
import server/email_codes
import server/http { Anyone, NoLimit, Request, Response, SignedIn }
import server/jobs
import server/mail
import server/members
import server/saved_state { Draft }
import server/verbs { Verbs }
import ./outbox { Outbox }
import ./state { database }

// The library limits the public routes here itself.
pub fn add_routes(edit router: http.Router<Text>, outbox: Outbox) {
  from outbox

  router.write("POST /codes", request_code)
  router.write("POST /logout", log_out)

  // These hash a password, so they get a longer time limit.
  router.with(members.slow, group => {
    group.write("POST /join", join)
    group.write("POST /login", log_in)
  })

  router.background(
    () => email_codes.send_codes(database, (to, code) => mail_code(outbox, to, code))
  )
}

data CodeWanted is Json { email: Text }

fn request_code(_: Anyone<NoLimit>, request: Request, wanted: CodeWanted) -> Response {
  email_codes.request(request, wanted.email, database)
  http.empty(202)
}

fn mail_code(outbox: Outbox, to: smtp.Address, code: Str) {
  message = outbox.compose(to, "Your sign-up code", "This code works for an hour: {code}\n")
  jobs.require_sent(mail.try_send_smtp(outbox.relay, "", message))
}

data Joining is Json { email: Text, code: Text, password: account.Password }

fn join(_: Anyone<NoLimit>, request: Request, form: Joining) -> Response {
  // This comes first, so that the sign-up's 409 doesn't tell a stranger who has an account.
  if not email_codes.is_valid(form.email, form.code, database) {
    fail error.forbidden("that code is wrong or has expired", code: "bad_code")
  }

  login = members.Login(form.email, form.password)
  members.sign_up_and_log_in(request, login, database, (Draft { tx, .. }, member) => {
    email_codes.confirm(edit tx, member.owner(), form.code, database)
    http.json(201, json.object().put("id", member.id).finish())
  })
}

fn log_in(_: Anyone<NoLimit>, request: Request) -> Response {
  members.log_in(request, members.login_in(request, "email"), database, (_, member) => {
    http.json(200, json.object().put("id", member.id).finish())
  })
}

fn log_out(caller: SignedIn<Text>, request: Request) -> Response {
  members.log_out(request, caller, database)
}
