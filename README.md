# Bus Log Conformance Mailer

Test-rig engineers record hours of traffic from a vehicle's bus, and need to know whether every controller
followed their team's frame schema. This HTTP service tells them. An engineer uploads a log, and the service
checks each frame's length, checksum, rolling counter and timing in the background. It then mails the
engineer a summary with the full report attached. It keeps the log, so that it can be run again against a
newer schema.

The faults that a report lists and their tally are proved correct for every log, and so are the rules about
who can change a team's data. Mailing the report is only tested. The last two sections give the details.

**It's for a network of trusted colleagues.** Anyone who can reach it can sign up, and its limits are for
each team, so one account can slow it down or fill its memory for everyone.

## Checking a log

This example needs `jq`, and `curl` 7.82 or later. Paste each part into the same shell, in the project's folder.

First build the server and start it on a new data folder. With `SMTP=log`, it prints its mail and sends none.

    stet build
    DATA=$(mktemp -d) SMTP=log MAIL_FROM=rig@example.com tmp/main > server.log 2>&1 &
    server=$! url=http://127.0.0.1:8080
    curl -s --retry 5 --retry-connrefused $url/healthz > /dev/null

Sign up with the code that it mails you, and start a team.

    curl -s $url/codes --json '{"email": "ann@example.com"}'
    until code=$(grep -o 'for an hour: [a-z0-9-]*' server.log); do sleep 1; done
    form='{"email": "ann@example.com", "password": "a long password", "code": "'${code##* }'"}'
    token=$(curl -s $url/join --json "$form" | jq -r .token)
    api() { curl -s --oauth2-bearer "$token" "$@"; }
    team=$url/teams/$(api $url/teams --json '{"name": "Chassis"}' | jq -r .id)

Publish version 1 of the team's schema, and upload a log. This log's counter wraps from 15 to 0, and then
one frame is replayed and one is dropped.

    schema='{"senders": [{"name": "brake", "length": 3, "counter_byte": 0, "checksum_byte": 2}]}'
    api $team/schemas --json "$schema" > /dev/null
    printf '0.00 brake 0f11df\n0.01 brake 0011ee\n0.02 brake 0011ee\n0.03 brake 0211ec\n' > rig.log
    run=$team/logs/$(api "$team/logs?name=rig.log&schema=1" -X POST -T rig.log | jq -r '.log + "/runs/" + .run')

The upload starts a run, which is one check of a log against one version of the schema. Wait for the run to
finish, download its report, and stop the server.

    while [ "$(api $run | jq -r .status)" = queued ]; do sleep 1; done
    api $run/report | gunzip
    kill $server

The report has a line for each fault, and then a tally for each sender. The mail has this same report attached.

    Bus log conformance report
    Log: rig.log
    Schema version: 1

    Faults
    frame 3, line 3, time 0.02, brake: replay
    frame 4, line 4, time 0.03, brake: 1 frame dropped after counter 0

    Tally
    sender   frames  ok  unreadable  unknown  length  checksum  replay  stuck  after-gap  dropped
    brake         4   2           0        0       0         0       1      0          1        1
    (other)       0   0           0        0       0         0       0      0          0        0
    (total)       4   2           0        0       0         0       1      0          1        1

    Result: faults in 2 of 4 frames

## Settings

The server reads these from its environment. It won't start without `SMTP` and `MAIL_FROM`.

| Setting | Meaning |
|-|-|
| `SMTP` | The mail relay, as HOST:PORT. With `log`, mail is printed instead |
| `MAIL_FROM` | The address that mail comes from |
| `SMTP_LOGIN` | user:password@HOST, if the relay needs a login |
| `SMTP_TLS` | `false` for a relay on this machine that has no TLS |
| `MAX_ATTACHMENT_BYTES` | The largest compressed report to attach, by default 15,000,000 |
| `TEAM_QUOTA_BYTES` | A team's quota for its logs, and again for its reports, by default 100 GiB |
| `HOST`, `PORT`, `DATA` | Where it listens and keeps its data, by default 127.0.0.1, 8080 and data/ |
| `HOSTS` | The names that it's called by, such as `rig.example.com`. Any other name with a dot gets 421. Set this if other machines can reach it |
| `STET_MEMORY` | Its memory limit, such as `2G`, by default the container's limit or all of the machine's memory |

If a report is too large to attach, or the relay refuses it or has been failing on it for an hour, the summary
is mailed with the path to download the report from.

The server opens data that any earlier version saved. To go back to an earlier version, you need a backup.

## Routes

| Route | What it does |
|-|-|
| `POST /codes`, `/join`, `/login`, `/logout` | Accounts. Logging in takes `email` and `password` |
| `POST`, `GET /teams` | Starts a team, or lists yours |
| `POST`, `GET /teams/:team/engineers` | Adds a colleague by `email`, or lists them. `DELETE …/:id` removes one |
| `POST`, `GET /teams/:team/schemas` | Publishes the next version, or lists them. `GET …/:version` shows one |
| `POST`, `GET /teams/:team/logs` | Uploads and checks a log, or lists them. `DELETE …/:log` deletes one with its reports |
| `POST`, `GET /teams/:team/logs/:log/runs` | Runs the log again, as with `{"schema": 2}`, or lists its runs |
| `GET /teams/:team/logs/:log/runs/:run` | The run's `status`, `result`, `tally` and `mail`. `…/report` is its report |
| `GET /healthz` | Whether the server is ready |

Teams, logs and runs are listed in pages: pass a reply's `next` as `?from=`. A write that's sent again
with the same `idempotency-key` header is only done once.

## Logs and schemas

**A log** is text, of up to 4 GiB. Each line has a frame's time in seconds, its sender's name and its
bytes in hex. Blank lines and lines that start with `#` are skipped. Under a schema with any period, times
are read to the microsecond, and have to be under 10^12 seconds.

**A schema** lists up to 256 senders. Each has a `name`, a `length` of 2 to 1,024 bytes, and the
positions of its `checksum_byte` and `counter_byte`, counted from 0. The counter is the low half of its
byte, unless `counter_nibble` is `"high"`. The checksum covers all of the frame's other bytes.

**A period** has a sender's timing checked too. Give it a `period_ms` from 1 to 60,000, and if you like a
`tolerance_percent` of that, from 0 to 100 and by default 10. The clock then counts gaps of a lap or more,
up to a day. The tally counts frames that are `early` or `late`, and `silences` at the log's start and end.
NOTES.md has the exact rules.

    frame 21, line 21, time 0.60, brake: 40 frames dropped after counter 3
    frame 22, line 22, time 0.614, brake: late by 0.004000 s
    frame 22, line 22, time 0.614, brake: silent for the last 3599.386000 s

The log starts at its earliest time and ends at its latest, wherever those lines are. So all of its senders,
even ignored ones, have to share one clock: a sender on another clock can't be told from a real silence. One
that stamps its lines in milliseconds since 1970 is over the limit on times, so each of them is unreadable.

**Other people's senders** can be ignored, as with `"ignore": ["tester", "0x7E*"]` beside `senders`. The list
has up to 256 entries. Each is a sender's name, or up to 63 of a name's characters and then a `*`, which
stands for any ending or none. Case matters. Their frames keep their numbers and are tallied as `ignored`
under "(other)", but aren't checked or listed. They still mark the log's start and end, for silences.
An unreadable line is never ignored, and nor is a sender that's in the schema.

    Result: conforms, with no faults in 5 frames; 2 frames ignored

## Limits of size and speed

- A log can have 100 runs, counting its first. A further one gets 409, so upload the log again.
- A log of 4 GiB has about 135 million frames. Checking one took 20 to 30 s and under 30 MB of memory, or
  about 1 to 2 minutes (56 to 126 s) when every frame was a fault. slow/largest_log.py measures the times.
- An ignore list is tried an entry at a time. A 4 GiB log that's nearly all ignored took under 20 s with one
  entry, and 57 to 143 s with 256, so use a `*` where you can.
- Four runs are checked at a time, and at most two of them are one team's. So two busy teams hold up every
  other team's run, however small it is, until one of their four ends. Both can be one engineer's.
- Those four runs get about one core's worth of time between them, so each one slows the others.
- Finished runs are kept in memory, and with 256 senders a team's 10,000 take about 550 MB. Once memory is
  full, every team's uploads get 507, until logs are deleted or `STET_MEMORY` is raised.
- When memory is short, a team with a long backlog, of about 500 runs, can get 503 for an upload.
- With `STET_MEMORY=64M` and a backlog of mail, a delete can get 507 for a few seconds, and then works.

## Limits of the replay rule

A copy of a frame from n counts back has the same counter as a gap of 16−n steps, and a sender whose data
doesn't change repeats every frame on each lap. So an older copy is only called a replay if the sender's
data has moved on since, and some replays and gaps are taken for each other.

A counter is believed even if its frame's checksum is wrong, so one flipped bit can look like 16 drops. That's
the tally for the counters 0, 1, 10 and 3, where the 10 is a damaged 2, with a period or without.

**Without a period:**

- A copy from 8 to 14 back, or a nearer one if the data hasn't moved on, is reported as drops. So a replay
  of the last 12 frames is "4 frames dropped".
- A replay of the last 16 or 32 frames is no fault, and nor is losing that many. The log can "conform".
- A gap of 9 or more steps is reported as replays if the data changed just before it and then changed
  back, or if it goes round with the counter and the latest counter hasn't come twice. If such a "replay"
  has the counter 15, the 0 after it is judged by an earlier frame, and can show a fault.

**With a period:**

- A lap of 16 that's replayed on time, in place of the real frames, still can't be seen.
- A copy from 15 back is the counter's next step, so it's never called a replay. Only its time can give it away.
- An older copy is reported as drops if it comes just when its counter is next due, even if the same copy
  was a replay a moment before, or if the data hasn't moved on.
- If the frame after a gap of whole laps repeats the one before the gap, it's a replay. The next frame
  shows the gap, and counts that one as dropped too.
- Where the clock disagrees with the counter, or after more than a day, whole laps aren't counted, and a
  gap of 2 to 15 steps can be taken for replays as above.

## What's proved

**A log's faults and tally** are proved for any schema and any bytes, however they're cut into chunks.
src/frame_rules.stet and src/fault_list.stet say exactly what those have to be.

- Every line that isn't blank or a comment is one frame, with the time, sender and bytes that it spells,
  or else an unreadable one. Any line over 64 KiB is an unreadable frame. Under a schema with a period,
  times are read exactly to the microsecond, and a frame at 10^12 seconds or more is unreadable.
- The checksum is the sum of the bytes, modulo 256, inverted. A frame passes the check of its format
  exactly when it has its sender's length and that checksum.
- A frame's counter is judged by its own sender's earlier frames alone. "The previous frame" is the latest
  of those that had a counter and wasn't a replay.
- A counter that's one on from the previous frame's, as from 15 to 0, passes its check, unless the clock
  shows that whole laps were lost too. Any other counter is a fault.
- Two payloads are identical exactly when their frames differ in nothing but counter and checksum.
- A frame with the previous frame's counter and payload is a replay, and never a drop.
- Otherwise, when the clock and the counter agree on a gap of up to a day, every lost frame is counted,
  whatever the data.
- Otherwise a copy from up to 7 counts back, or 14 with a period, is a replay if the sender's data has moved
  on (NOTES.md has the exact rule). No other frame is a replay.
- Otherwise a counter that's k steps on, from 2 to 15, is k−1 dropped frames. Such a gap is never taken for
  a replay if the sender's data never changes, or if it has no period and k is at most 8. What these rules
  miss or mistake is under "Limits of the replay rule".
- A frame is early or late, and a sender is silent, exactly when NOTES.md says so, and by just that much.
- Whatever the order of its lines, a log never conforms if a sender with a period goes unheard for longer
  than its period plus tolerance, between the earliest and latest times of its readable frames, including
  ignored ones (src/unheard.stet).
- A frame is ignored exactly when it's readable, and its sender fits an entry of the list and isn't in the
  schema. It's never listed or counted as a fault. The only fault that a list can take from a frame is
  "unknown sender", and with no list or an empty one, no frame is ignored (src/ignoring.stet).
- Every frame in the log is counted exactly once in the total, in the column for its first fault, as ok
  or as ignored, and likewise for its sender. Each column's total is the sum of the senders', but for the
  frames that are unreadable, ignored or from an unknown sender.
- The report's text lists each fault and then each silence once, in order, with its own frame and line
  number, and lists nothing else. Each silence is counted once for its sender and once in the total.
- The result says "conforms" exactly when the tally has no faults, no silences and a frame from every sender.

These proofs stop at the report's writer. The rest is only tested: giving it the log and schema version
that were asked for, the result's other words and its numbers, laying out the tally in the report or a mail,
printing a checksum in hex, saving the tally and the report with the right run, and mailing them.

**The rules about stored data** are proved for every route and background job, and each change is also checked
against them before it's saved. They cover the records of logs and reports, and not the files' bytes.

- Only a team's engineers change the team, add to it or delete its logs. A job can only move a run forward.
- Schemas and logs are never edited, and a log is never given more than 100 runs.
- A run is deleted with its log, and no sooner unless the log has more than 100 runs.
- A run starts in the queue, for the engineer who asked and a published schema version. Those two and its
  date never change.
- Once a run has finished, its tally and report, or its failure, never change. What became of its mail is
  recorded once. Each job checks this as it runs, and stops if the run is at the wrong stage.

**A team's privacy** is proved on the assumption that sign-in works, and that each handler passes on its real caller.

- A team's schemas, logs and runs can only be opened for one of its engineers, by a background job, or to
  check a change against the rules above.
- Anyone else who asks to see or list them gets the same 404 as for a team that doesn't exist.
- When an engineer asks for one schema, run or report, what's found doesn't depend on the schemas, logs or
  runs of a team that they aren't in.

All of the proofs are about calls that return, and assume that the library's store works as documented.

## What's only tested

- Valid requests are accepted. An accepted upload is kept, and its report is mailed to the right engineer,
  through crashes and outages.
- Signing up takes the mailed code, logging in takes the right password, and logging out ends just that session.
- A period, a tolerance or an ignore list that breaks the schema's rules gets 400, and a schema is fetched as
  it was published.
- A report's table and a mail show each count under its own name. With no ignore list, or an empty one,
  neither mentions ignored frames.
- The summary comes within two hours if the report can't be mailed, unless dozens are stalled at once. The
  report still comes after the relay has been failing on all mail.
- No mail goes to an engineer who has left the team, or about a log that has been deleted.
- A run that keeps failing is given up after 6 hours, and a mail after 3 days. A damaged log gets no report.
- A run waits for as long as the disk lacks room for its report.
- The limits on teams, engineers, schema versions, a team's runs and disk space are kept.
- A log with 100 runs can be deleted, even when memory or the disk is full.
- A team's own lists, and the replies to its writes, show nothing of another team's rows. How long a reply
  takes isn't checked.
- Another team's run doesn't wait for one team's backlog, though it can be slowed by it.

A few things were only tried by hand: using a relay with STARTTLS and a login, opening older data, a run's
wait while memory is full, and deleting a log that has thousands of runs. Nobody has tried a relay on port 465,
or a `HOST` that other machines can reach. A full disk and a clock that jumps were only simulated.

`stet prove` checks the proofs, and `stet test --scripts` runs the tests. Among those, test/timing_model.py
compares reports with a plain model of the rules, and test/readme_example.py runs the example above.
