// A service that checks uploaded bus logs against a team's frame schema, and mails the report.
// NOTES.md lists the rules that must always hold.

import cores
import settings
import system
import server/attachments
import server/auth
import server/config
import server/http
import server/members
import server/private_rows
import server/saved_state
import ./access
import ./accounts
import ./checking
import ./logs
import ./mailing
import ./outbox { Outbox }
import ./runs
import ./state { database }
import ./teams
import ./versions

// These hold only proofs, which nothing calls. Importing them makes their claims part of this
// program, so that they're proved even by a command that names only this file.
import ./ignoring
import ./privacy
import ./unheard

// A team's rows can only be read for one of its engineers, or for a job that one of them started.
// The rules look inside a run too, but only to refuse a change.
claim never uses private_rows.read_as except [access.viewer_for, access.work_for, state.State.rules]

fn add_routes(edit router: http.Router<Text>, outbox: Outbox) {
  from outbox

  accounts.add_routes(edit router, outbox)
  teams.add_routes(edit router)
  versions.add_routes(edit router)
  logs.add_routes(edit router)
  runs.add_routes(edit router)
  checking.add_background_work(edit router)
  mailing.add_background_work(edit router, outbox)
  router.health("/healthz", () => true)
}

fn sign_in(request: http.SignInRequest) -> auth.SignIn<Text> {
  members.identify_caller(request, database.members())
}

fn main() {
  system.private_file_modes()  // so that this machine's other users can't read what it saves
  host = settings.host("HOST") else "127.0.0.1"
  port = settings.port("PORT") else 8080
  team_quota = settings.int("TEAM_QUOTA_BYTES", min: 1, max: 1 << 48) else (100 << 30)
  http_config = http.Config { max_body: 65_536 }

  // Check the settings first, since opening the data may upgrade it, and that can't be undone.
  http_config.validate(host)
  mailer = outbox.from_settings()
  options = saved_state.Options {
    members: members.Options { names: :confirmed_emails },
    files: attachments.Options { max_bytes_per_owner: team_quota },
  }

  with saved_state.Store = database.open(options), checking.Workers = checking.new_workers() {
    cores.each(config.core_count(port), _ => {
      http.serve(
        host,
        port,
        http_config,
        sign_in,
        http.coded_errors,
        router => add_routes(edit router, mailer),
        store: database.upkeep(),
      )
    })
  }
}
