# Bus Log Conformance Mailer

An HTTP service that checks a vehicle bus log against a team's frame schema, in the background. It
checks each frame's length, checksum, rolling counter and timing, and mails the engineer a summary with
the full report attached. Logs are kept, so that they can be run again against a newer schema.

**It's for a network of trusted colleagues.** Anyone who can reach it can sign up, and its limits are for
each team, so one account can slow it down or fill its memory for everyone.

## Running it

    stet build
    SMTP=log MAIL_FROM=rig@example.com tmp/main

| Setting | Meaning |
|-|-|
| `SMTP` | The mail relay, as HOST:PORT. With `log`, mail is printed instead |
| `MAIL_FROM` | The address that mail comes from |
| `SMTP_LOGIN` | user:password@HOST, if the relay needs a login |
| `SMTP_TLS` | `false` for a relay on this machine that has no TLS |
| `MAX_ATTACHMENT_BYTES` | The largest compressed report to attach, by default 15,000,000 |
| `TEAM_QUOTA_BYTES` | A team's room for logs, and again for reports, by default 100 GiB |
| `HOST`, `PORT`, `DATA` | Where it listens and keeps its data, by default 127.0.0.1, 8080 and data/ |

Data from any earlier version still opens. Going back to one takes a backup.

## Using it

Sign up with the code that's mailed to you. Replace each word in capitals with what came back earlier.

    curl 127.0.0.1:8080/codes --json '{"email": "ann@example.com"}'
    curl 127.0.0.1:8080/join --json '{"email": "ann@example.com", "code": "CODE", "password": "a long password"}'
    curl 127.0.0.1:8080/teams --oauth2-bearer TOKEN --json '{"name": "Chassis"}'

Publish a schema, and upload a log. This one wraps, replays a frame, and then drops one.

    curl 127.0.0.1:8080/teams/TEAM/schemas --oauth2-bearer TOKEN --json '{"senders": [{"name": "brake", "length": 3, "counter_byte": 0, "checksum_byte": 2}]}'
    printf '0.00 brake 0f11df\n0.01 brake 0011ee\n0.02 brake 0011ee\n0.03 brake 0211ec\n' > rig.log
    curl '127.0.0.1:8080/teams/TEAM/logs?name=rig.log&schema=1' --oauth2-bearer TOKEN -X POST -T rig.log

The report comes by mail, and can be downloaded too. If the relay refuses it, or has been failing on it for
an hour, the summary comes with the path to download it from.

    curl -s 127.0.0.1:8080/teams/TEAM/logs/LOG/runs/RUN/report --oauth2-bearer TOKEN | gunzip

It has a line for each fault, and then a tally for each sender:

    frame 3, line 3, time 0.02, brake: replay
    frame 4, line 4, time 0.03, brake: 1 frame dropped after counter 0

**A schema** lists up to 256 senders. Each has a `name`, a `length` of 2 to 1,024 bytes, and the
positions of its `checksum_byte` and `counter_byte`, counted from 0. The counter is the low half of its
byte, unless `counter_nibble` is `"high"`. The checksum covers all of the frame's other bytes.

**A period** has a sender's timing checked too. Give it a `period_ms` from 1 to 60,000, and if you like a
`tolerance_percent` of that, from 0 to 100 and by default 10. The clock then counts gaps of a lap or more,
up to a day. The tally counts frames that are `early` or `late`, and `silences` at the log's start and end.
NOTES.md has the exact rules.

    frame 21, line 21, time 0.60, brake: 40 frames dropped after counter 3
    frame 22, line 22, time 0.614, brake: late by 0.004000 s
    frame 22, line 22, time 0.614, brake: silent for the last 3599.386000 s

The log starts at its earliest time and ends at its latest, wherever those lines are. So all of its senders,
even ignored ones, have to share one clock: a sender on another clock can't be told from a real silence.

**Other people's senders** can be ignored, as with `"ignore": ["tester", "0x7E*"]` beside `senders`. The list
has up to 256 entries. Each is a sender's name, or up to 63 of a name's characters and then a `*`, which
stands for any ending or none. Case matters. Their frames keep their numbers and are tallied as `ignored`
under "(other)", but aren't checked or listed. They still mark the log's start and end, for silences.
An unreadable line is never ignored, and nor is a sender that's in the schema.

    Result: conforms, with no faults in 5 frames; 2 frames ignored

**A log** is text, of up to 4 GiB. Each line has a frame's time in seconds, its sender's name and its
bytes in hex. Blank lines and lines that start with `#` are skipped. Under a schema with any period, times
are read to the microsecond, and have to be under 10^12 seconds.

| Route | What it does |
|-|-|
| `POST /codes`, `/join`, `/login`, `/logout` | Accounts. Logging in takes `email` and `password` |
| `POST`, `GET /teams` | Starts a team, or lists yours |
| `POST`, `GET /teams/:team/engineers` | Adds a colleague by `email`, or lists them. `DELETE …/:id` removes one |
| `POST`, `GET /teams/:team/schemas` | Publishes the next version, or lists them. `GET …/:version` shows one |
| `POST`, `GET /teams/:team/logs` | Uploads and checks a log, or lists them. `DELETE …/:log` deletes one with its reports |
| `POST`, `GET /teams/:team/logs/:log/runs` | Runs the log again, as with `{"schema": 2}`, or lists its runs |
| `GET /teams/:team/logs/:log/runs/:run` | The run's `status`, `result`, `tally` and `mail`. `…/report` is its report |
| `GET /healthz` | Whether the server is ready |

**A log can have 100 runs,** counting its first. A further one gets 409, so upload the log again.

Teams, logs and runs are listed in pages: pass a reply's `next` as `?from=`. A write that's sent again
with the same `idempotency-key` header is only done once.

## Limits of the replay rule

A copy of a frame from n counts back has the same counter as a gap of 16−n steps, and a sender whose data
doesn't change repeats every frame on each lap. So an older copy is only called a replay if the sender's
data has moved on since, and some replays and gaps are taken for each other.

**Without a period:**

- A copy from 8 to 14 back, or a nearer one if the data hasn't moved on, is reported as drops. So a replay
  of the last 12 frames is "4 frames dropped".
- A replay of the last 16 or 32 frames is no fault, and nor is losing that many. The log can "conform".
- A gap of 9 or more steps is reported as replays if the data changed just before it and then changed
  back, or if it goes round with the counter and the latest counter hasn't come twice. If such a "replay"
  has the counter 15, the 0 after it is judged by an earlier frame, and can show a fault.

**With a period:**

- A lap of 16 that's replayed on time, in place of the real frames, still can't be seen.
- A copy from 15 back is the counter's next step, so it's never called a replay. Only its time can give it away.
- An older copy is reported as drops if it comes just when its counter is next due, even if the same copy
  was a replay a moment before, or if the data hasn't moved on.
- If the frame after a gap of whole laps repeats the one before the gap, it's a replay. The next frame
  shows the gap, and counts that one as dropped too.
- Where the clock disagrees with the counter, or after more than a day, whole laps aren't counted, and a
  gap of 2 to 15 steps can be taken for replays as above.

## What's proved

**A log's faults and tally,** for any schema and any bytes, however they're cut into chunks.
src/frame_rules.stet and src/fault_list.stet say exactly what those have to be.

- Every line that isn't blank or a comment is one frame, with the time, sender and bytes that it spells,
  or else an unreadable one. Any line over 64 KiB is an unreadable frame. Under a schema with a period,
  times are read exactly to the microsecond, and a frame at 10^12 seconds or more is unreadable.
- The checksum is the sum of the bytes, modulo 256, inverted. A frame passes the check of its format
  exactly when it has its sender's length and that checksum.
- A frame's counter is judged by its own sender's earlier frames alone. "The previous frame" is the latest
  of those that had a counter and wasn't a replay.
- A counter that's one on from the previous frame's, as from 15 to 0, passes its check, unless the clock
  shows that whole laps were lost too. Any other counter is a fault.
- Two payloads are identical exactly when their frames differ in nothing but counter and checksum.
- A frame with the previous frame's counter and payload is a replay, and never a drop.
- Otherwise, when the clock and the counter agree on a gap of up to a day, every lost frame is counted,
  whatever the data.
- Otherwise a copy from up to 7 counts back, or 14 with a period, is a replay if the sender's data has moved
  on (NOTES.md has the exact rule). No other frame is a replay.
- Otherwise a counter that's k steps on, from 2 to 15, is k−1 dropped frames. Such a gap is never taken for
  a replay if the sender's data never changes, or if it has no period and k is at most 8. What these rules
  miss or mistake is under "Limits of the replay rule".
- A frame is early or late, and a sender is silent, exactly when NOTES.md says so, and by just that much.
- Whatever the order of its lines, a log never conforms if a sender with a period goes unheard for longer
  than its period plus tolerance, between the earliest and latest times of its readable frames, including
  ignored ones (src/unheard.stet).
- A frame is ignored exactly when it's readable, and its sender fits an entry of the list and isn't in the
  schema. It's never listed or counted as a fault. The only fault that a list can take from a frame is
  "unknown sender", and with no list or an empty one, no frame is ignored (src/ignoring.stet).
- Every frame in the log is counted exactly once in the total, in the column for its first fault, as ok
  or as ignored, and likewise for its sender. Each column's total is the sum of the senders', but for the
  frames that are unreadable, ignored or from an unknown sender.
- The report's text lists each fault and then each silence once, in order, with its own frame and line
  number, and lists nothing else. Each silence is counted once for its sender and once in the total.
- The result says "conforms" exactly when the tally has no faults, no silences and a frame from every sender.

These proofs stop at the report's writer. The rest is only tested: giving it the log and schema version
that were asked for, the result's other words and its numbers, laying out the tally in the report or a mail,
printing a checksum in hex, saving the tally and the report with the right run, and mailing them.

**Stored data,** for every route and background job. Each change is also checked against these rules
before it's saved. They cover the records of logs and reports, and leave the files' bytes to the library.

- Only a team's engineers change the team, add to it or delete its logs. A job can only move a run forward.
- Schemas and logs are never edited, and a log is never given more than 100 runs.
- A run is kept for just as long as its log, unless that has more than 100 from before there was a limit.
- A run starts in the queue, for the engineer who asked and a published schema version. Those two and its
  date never change.
- Once a run has finished, its tally and report, or its failure, never change. What became of its mail is
  recorded once. Each job checks this as it runs, and stops if the run is at the wrong stage.

**Privacy.** These take sign-in on trust, and that each handler passes on its real caller.

- A team's schemas, logs and runs can only be opened for one of its engineers, by a background job, or to
  check a change against the rules above.
- Anyone else who asks to see or list them gets the same 404 as for a team that doesn't exist.
- When an engineer asks for one schema, run or report, what's found doesn't depend on the schemas, logs or
  runs of a team that they aren't in.

All of the proofs are about calls that return, and assume that the library's store works as documented.

## What's only tested

- That valid requests are accepted, and that an accepted upload is kept and its report mailed to the
  right engineer, through crashes and outages.
- That a period, a tolerance or an ignore list that breaks the schema's rules gets 400, and that a schema
  is fetched as it was published.
- That with no ignore list, or an empty one, a report's tally and a mail are laid out as they were before.
- That the summary comes within two hours if the report can't be mailed, and that the report still comes
  after the relay has been failing on all mail.
- That no mail goes to an engineer who has left the team, or about a log that has been deleted.
- That a run is given up after 6 hours and a mail after 3 days, and that a damaged log gets no report.
- That a run waits for as long as the disk lacks room for its report. That it waits out full memory too was
  only tried by hand.
- The limits on teams, engineers, schema versions, a team's runs and disk space.
- That a log with 100 runs can be deleted, even when memory or the disk is full. Deleting an older one with
  thousands was tried by hand.
- That a team's own lists, and the replies to its writes, show nothing of another team's rows. How long a
  reply takes isn't checked.
- That another team's run doesn't wait for one team's backlog. It can be slowed by it.

No test uses a real relay with TLS or a login. The compiler checks that older data can still be read, and
opening it was tried by hand. test/timing_model.py compares reports with a plain model of the rules.

slow/largest_log.py checks a log of 4 GiB, or 135 million frames. On four cores that took about 30 s,
or 80 s when every frame was a fault, with periods or without, in under 30 MB of memory. An ignore list is
tried an entry at a time, so with 256 entries an ignored frame can take longer than a fault
does. Finished runs are kept in memory, and with 256 senders a team's 10,000 take about 550 MB.
