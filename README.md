# Bus Log Conformance Mailer

An HTTP service that checks a vehicle bus log against a team's frame schema, in the background. It
checks each frame's length, checksum and rolling counter, and mails the engineer a summary with the
full report attached. Logs are kept, so that they can be run again against a newer schema.

## Running it

    stet build
    SMTP=log MAIL_FROM=rig@example.com tmp/main

| Setting | Meaning |
|-|-|
| `SMTP` | The mail relay, as HOST:PORT. With `log`, mail is printed instead |
| `MAIL_FROM` | The address that mail comes from |
| `SMTP_LOGIN` | user:password@HOST, if the relay needs a login |
| `SMTP_TLS` | `false` for a relay on this machine that has no TLS |
| `MAX_ATTACHMENT_BYTES` | The largest compressed report to attach, by default 15,000,000 |
| `TEAM_QUOTA_BYTES` | A team's room for logs, and again for reports, by default 100 GiB |
| `HOST`, `PORT`, `DATA` | Where it listens and keeps its data, by default 127.0.0.1, 8080 and data/ |

## Using it

Sign up with the code that's mailed to you. Replace each word in capitals with what came back earlier.

    curl 127.0.0.1:8080/codes --json '{"email": "ann@example.com"}'
    curl 127.0.0.1:8080/join --json '{"email": "ann@example.com", "code": "CODE", "password": "a long password"}'
    curl 127.0.0.1:8080/teams --oauth2-bearer TOKEN --json '{"name": "Chassis"}'

Publish a schema, and upload a log. This one wraps, replays a frame, and then drops one.

    curl 127.0.0.1:8080/teams/TEAM/schemas --oauth2-bearer TOKEN --json '{"senders": [{"name": "brake", "length": 3, "counter_byte": 0, "checksum_byte": 2}]}'
    printf '0.00 brake 0f11df\n0.01 brake 0011ee\n0.02 brake 0011ee\n0.03 brake 0211ec\n' > rig.log
    curl '127.0.0.1:8080/teams/TEAM/logs?name=rig.log&schema=1' --oauth2-bearer TOKEN -X POST -T rig.log

The report comes by mail, and can be downloaded too.

    curl -s 127.0.0.1:8080/teams/TEAM/logs/LOG/runs/RUN/report --oauth2-bearer TOKEN | gunzip

It has a line for each fault, and then a tally for each sender:

    frame 3, line 3, time 0.02, brake: replay
    frame 4, line 4, time 0.03, brake: 1 frame dropped after counter 0

**A schema** lists up to 256 senders. Each has a `name`, a `length` of 2 to 1,024 bytes, and the
positions of its `checksum_byte` and `counter_byte`, counted from 0. The counter is the low half of its
byte, unless `counter_nibble` is `"high"`. The checksum covers all of the frame's other bytes.

**A log** is text, of up to 4 GiB. Each line has a frame's time in seconds, its sender's name and its
bytes in hex. Blank lines and lines that start with `#` are skipped.

| Route | What it does |
|-|-|
| `POST /codes`, `/join`, `/login`, `/logout` | Accounts. Logging in takes `email` and `password` |
| `POST`, `GET /teams` | Starts a team, or lists yours |
| `POST`, `GET /teams/:team/engineers` | Adds a colleague by `email`, or lists them. `DELETE …/:id` removes one |
| `POST`, `GET /teams/:team/schemas` | Publishes the next version, or lists them. `GET …/:version` shows one |
| `POST`, `GET /teams/:team/logs` | Uploads and checks a log, or lists them. `DELETE …/:log` deletes one with its reports |
| `POST`, `GET /teams/:team/logs/:log/runs` | Runs the log again, as with `{"schema": 2}`, or lists its runs |
| `GET /teams/:team/logs/:log/runs/:run` | The run's `status`, `result`, `tally` and `mail`. `…/report` is its report |
| `GET /healthz` | Whether the server is ready |

Teams, logs and runs are listed in pages: pass a reply's `next` as `?from=`. A write that's sent again
with the same `idempotency-key` header is only done once.

## What's proved

**A log's faults and tally,** for any schema and any bytes, however they're cut into chunks.
src/frame_rules.stet and src/fault_list.stet say exactly what those have to be.

- Every line that isn't blank or a comment is one frame, with the time, sender and bytes that it spells,
  or else an unreadable one. So is any line over 64 KiB.
- The checksum is the sum of the bytes, modulo 256, inverted. A frame passes the check of its format
  exactly when it has its sender's length and that checksum.
- A frame's counter is judged by its own sender's earlier frames alone, leaving out replays.
- A counter that moves on by one from the latest of those, as from 15 to 0, is no fault, and any other
  move is one.
- Two payloads are identical exactly when their frames differ in nothing but counter and checksum.
- A frame with the same counter and payload as its sender's one before is a replay, and never a drop.
  So is a copy from up to 7 counts back, if the sender's data has moved on (NOTES.md has the exact rule).
  No other frame is a replay. So an older copy can be reported as drops, and a replay of a whole lap of
  16 frames isn't reported at all.
- Any other gap of k steps is k−1 dropped frames. That includes every gap of up to 8 steps, and every gap
  of a sender whose data never changes. A longer gap of another sender can be taken for a replay.
- Every frame in the log is counted exactly once in the total, in the column for its first fault or as
  ok, and likewise for its sender. Each column's total is the sum of the senders', but for the frames
  that are unreadable or from an unknown sender.
- The report's text lists each fault once, in order, with its own frame and line number, and lists
  nothing else. The result says "conforms" exactly when the tally has no faults and has every sender.

These proofs stop at the report's writer. Giving it the run's own log and schema version, laying out the
tally and the result in the report or a mail, printing a checksum in hex, and compressing, storing and
mailing the report are only tested.

**Stored data,** for every route and background job. Each change is also checked against these rules
before it's saved.

- Only a team's engineers change it, add to it or delete its logs. A job can only advance its runs.
- Schemas and logs are never edited, and a run is kept for just as long as its log.
- A run starts in the queue, for the engineer who asked and a published schema version. Those two and its
  date never change.
- Once a run has finished, its tally and report, or its failure, never change. What became of its mail is
  recorded once. The jobs keep this rule by testing the run first, and stopping if it's at another stage.

**Privacy.** These take sign-in on trust, and that each handler passes on its real caller.

- A team's schemas, logs and runs can only be opened for one of its engineers, by a background job, or by
  the rules above.
- Anyone else who asks to see or list them gets the same 404 as for a team that doesn't exist.
- The schema, run or report that's found for them in their own team doesn't depend on another team's
  schemas, logs or runs.

All of the proofs are about calls that return, and assume that the library's store works as documented.

## What's only tested

- That valid requests are accepted, and that an accepted upload is kept and its report mailed to the
  right engineer, through crashes and outages.
- That the summary still comes if the report can't be mailed, and that no mail goes to an engineer who has
  left the team, or about a log that has been deleted.
- That a run is given up after 6 hours and a mail after 3 days, and that a damaged log gets no report.
- The limits on teams, engineers, schema versions, runs and disk space.
- That a team's own lists, and the replies to its writes, show nothing of another team's rows. How long a
  reply takes isn't checked.
- That another team's run doesn't wait for one team's backlog. It can be slowed by it.

No test uses a real relay with TLS or a login.

slow/largest_log.py checks a log of 4 GiB, or 135 million frames. On four cores that took 22 s with the
upload, or 64 s when every frame was a fault, in under 30 MB of memory.
