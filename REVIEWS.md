# Reviews

## 2027-01-07, of 4ecef7a (ignore lists)

**No bug found.** These were tried on the built server, with a mail relay beside it:

- The ticket's six cases, the edges of an entry and a list, and misspelled, repeated and null fields.
- Logs with CR LF, bare CRs, tabs, a byte order mark, UTF-16, NULs or gzip, and ones that were empty, cut
  short or doubled. Odd log names, and addresses that look like a colleague's. A log of exactly 4 GiB, and
  one a byte longer.
- A stranger asking for a team's rows, a repeated upload with the same and with another body, eight
  callers at once, and an upload that breaks off.
- Six stops and kills during a backlog, deleting a log as it's checked, a damaged stored log, and a report
  that's over the quota. In simulation, restarts that fall after a job's time for retries is up.
- A relay that defers or refuses one engineer, or hangs up on large mail, while another team waits for theirs.
- The previous version's data, with a run under way. Reruns gave the same reports and mails.

### For the owner to decide

Each of these is a gap that README.md or NOTES.md names, and each was seen. Earlier tickets chose the
rules behind 1 and 3 to 6. `brake` is laid out as in the ticket, and any period is 10 ms.

1. **One line out of time order lets a dead controller conform.** With a period and `"ignore": ["gateway",
   "tester"]`, the lines `0.00 brake 0000ff`, `0.01 brake 0101fd` and `3600 gateway 00` give `silent for the
   last 3599.990000 s`. Add `0.005 tester 02`, and the result is `conforms, with no faults in 4 frames; 2
   frames ignored`. The log ends at its last line's time, so this is by the rules, but it's the harm that
   rule 9 is about. A tester with its own clock would do it, or two captures joined into one file. The
   start has the same gap, and so does a log without a list, if a sender's lines are out of order.
2. **An ignored sender can still keep a log from conforming.** With a period, `0 tester 02` before brake's
   first frame at 5.00 gives brake a silence (open question 2). And a tester that stamps its lines in
   milliseconds since 1970, as in `1799333036999 tester 02`, has each of them listed as unreadable.
3. **Some replays and losses conform.** With no period, replaying the last 16 or 32 frames conforms, and so
   does losing 16. With a period, so does a lap that's replayed on time, or a copy from 15 back.
4. **Replays and drops are taken for each other.** With no period, replaying the last 12 frames is `4 frames
   dropped`. Nine lost frames, just after the data changed for one frame, gave six replays, a stuck counter
   and no drops. With a period, a copy that comes when its counter is next due is `12 frames dropped`.
5. **One flipped bit in a counter is 16 drops.** Counters 0, 1, 10 and 3, where the 10 is a damaged 2 and has
   a bad checksum, are tallied with 16 dropped, with a period or without. Nothing was lost.
6. **One account can stop every team's uploads.** With `STET_MEMORY=128M`, a minute of reruns under a schema
   of 256 senders left another team getting 507.
7. **A relay that hangs up on a large mail holds back its summary too.** The mail was still pending after
   six tries, and NOTES.md says that the summary then takes 3 days. Other mail wasn't delayed.
8. **A long list is slower.** A 4 GiB log that's nine tenths ignored took 57 s with 256 names listed, and
   17 s with one `*` entry for them all.
