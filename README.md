# Bus Log Conformance Mailer

An HTTP service that checks a vehicle bus log against a team's frame schema, in the background. It
checks each frame's length, checksum and rolling counter, and mails the engineer a summary with the
full report attached. Logs are kept, so that they can be run again against a newer schema.

## Running it

    stet build
    SMTP=log MAIL_FROM=rig@example.com tmp/main

| Setting | Meaning |
|-|-|
| `SMTP` | The mail relay, as HOST:PORT. With `log`, mail is printed instead |
| `MAIL_FROM` | The address that mail comes from |
| `SMTP_LOGIN` | user:password@HOST, if the relay needs a login |
| `SMTP_TLS` | `false` for a relay on this machine that has no TLS |
| `MAX_ATTACHMENT_BYTES` | The largest compressed report to attach, by default 15,000,000 |
| `TEAM_QUOTA_BYTES` | A team's room for logs, and again for reports, by default 100 GiB |
| `HOST`, `PORT`, `DATA` | Where it listens and keeps its data, by default 127.0.0.1, 8080 and data/ |

## Using it

Sign up with the code that's mailed to you. Replace each word in capitals with what came back earlier.

    curl 127.0.0.1:8080/codes --json '{"email": "ann@example.com"}'
    curl 127.0.0.1:8080/join --json '{"email": "ann@example.com", "code": "CODE", "password": "a long password"}'
    curl 127.0.0.1:8080/teams --oauth2-bearer TOKEN --json '{"name": "Chassis"}'

Publish a schema, and upload a log. This one wraps, replays a frame, and then drops one.

    curl 127.0.0.1:8080/teams/TEAM/schemas --oauth2-bearer TOKEN --json '{"senders": [{"name": "brake", "length": 3, "counter_byte": 0, "checksum_byte": 2}]}'
    printf '0.00 brake 0f11df\n0.01 brake 0011ee\n0.02 brake 0011ee\n0.03 brake 0211ec\n' > rig.log
    curl '127.0.0.1:8080/teams/TEAM/logs?name=rig.log&schema=1' --oauth2-bearer TOKEN -X POST -T rig.log

The report comes by mail, and can be downloaded too.

    curl -s 127.0.0.1:8080/teams/TEAM/logs/LOG/runs/RUN/report --oauth2-bearer TOKEN | gunzip

It has a line for each fault, and then a tally for each sender:

    frame 3, line 3, time 0.02, brake: replay
    frame 4, line 4, time 0.03, brake: 1 frame dropped after counter 0

**A schema** lists up to 256 senders. Each has a `name`, a `length` of 2 to 1,024 bytes, and the
positions of its `checksum_byte` and `counter_byte`, counted from 0. The counter is the low half of its
byte, unless `counter_nibble` is `"high"`. The checksum covers all of the frame's other bytes.

**A log** is text, of up to 4 GiB. Each line has a frame's time in seconds, its sender's name and its
bytes in hex. Blank lines and lines that start with `#` are skipped.

| Route | What it does |
|-|-|
| `POST /codes`, `/join`, `/login`, `/logout` | Accounts. Logging in takes `email` and `password` |
| `POST`, `GET /teams` | Starts a team, or lists yours |
| `POST`, `GET /teams/:team/engineers` | Adds a colleague by `email`, or lists them. `DELETE …/:id` removes one |
| `POST`, `GET /teams/:team/schemas` | Publishes the next version, or lists them. `GET …/:version` shows one |
| `POST`, `GET /teams/:team/logs` | Uploads and checks a log, or lists them. `DELETE …/:log` deletes one with its reports |
| `POST`, `GET /teams/:team/logs/:log/runs` | Runs the log again, as with `{"schema": 2}`, or lists its runs |
| `GET /teams/:team/logs/:log/runs/:run` | The run's `status`, `result`, `tally` and `mail`. `…/report` is its report |
| `GET /healthz` | Whether the server is ready |

Teams, logs and runs are listed in pages: pass a reply's `next` as `?from=`. A write that's sent again
with the same `idempotency-key` header is only done once.

## What's proved

- The checksum is the sum of the bytes, modulo 256, inverted. A frame passes the check of its format
  exactly when it has its sender's length and that checksum.
- A counter that moves on by one from the sender's latest frame, as from 15 to 0, is no fault, and any
  other move is one. Replays don't count as the latest frame.
- A gap of k steps is k−1 dropped frames. The one exception is that a gap of 9 or more may be a replay,
  if the frame's payload is the one that its counter last came with (see NOTES.md).
- A frame with the same counter and payload as the one before is a replay, and never a drop.
- Each frame that's given to the checker is counted exactly once in the total, and exactly once among
  the senders and the frames from no sender.
- Apart from background jobs, a team's schemas, logs and runs can only be opened for one of its
  engineers. That takes sign-in and the team's list of engineers on trust.

## What's checked at run time, and what's only tested

Every change is checked against these rules before it's saved: only a team's engineers change it or add
to it, schemas and logs are never edited, and a run is kept for just as long as its log.

The rest is only tested. That includes splitting a log into frames, picking out a frame's payload,
giving each sender its own counter, recognizing a replay of an older frame, which column a fault is
counted in, and the report's text. It also includes that an accepted upload is kept and its report
mailed through crashes and outages, that no route or mail shows one team's data to another, and that one
team's backlog doesn't hold up another.

slow/largest_log.py checks a log of 4 GiB, or 135 million frames. On four cores that took 22 s with the
upload, or 64 s when every frame was a fault, in under 30 MB of memory.
