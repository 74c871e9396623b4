# Reviews

## 2027-01-07, of 418dc85 (where the review below didn't look)

**One bug found,** which loses no data. These were tried on the built server, and were right:

- A relay with STARTTLS and a PLAIN or LOGIN login, one that refuses the login for a while, one that stops
  offering TLS, and seven wordings of a refusal. Addresses that are long or not ASCII.
- README.md's commands as written, a dozen ways to upload with curl, an upload that trickles for two minutes,
  and paging while rows are deleted.
- 200 random logs, to see that the run, the report's table and the mail agree, with senders such as `.` and `From`.
- Logging out during an upload, deleting a log during a download, and one idempotency key used by two
  engineers, after a crash, and after leaving the team.
- Both quotas at their edges, two reports racing for the last room, and logging in, restarting and deleting
  with memory full. Requests and uploads while all four workers are busy.
- Data from before periods, with a run and a mail under way. Data that's copied, reached through a link or
  opened by two servers, a journal that's cut short or damaged, and a start without the journal or the files.

A full disk and a clock that jumps were only tried in simulation. Port 465 and a `HOST` that other machines
can reach weren't tried.

### Bug: a run is given up on a full disk, unless the disk is full to the last byte

**Input.** Take the test "a run outlasts a disk that fails for longer than 6 hours" in src/main.tests. Where it
sets its fault, just after the upload, write this in its place:

    main_host().edit_disk(disk => { disk.free_bytes = 900_000 })
    set_disk_fault(:ok)

The server now calls the disk full: another upload gets 507, with the error `full`. Wait 8 hours, and then
free the disk.

**The right answer.** The run stays `queued`, and is then checked and its report mailed. NOTES.md says that "a run
waits out a disk that can't be written", and rule 6 that an accepted upload gets its report. With
`free_bytes = 0`, that's what happens.

**What it did.** The run was `queued` after 5 hours and `failed` after 8, with the result `not checked, because
of an error on the server`. The mail had no report, and freeing the disk brought none. The log is kept, so the
engineer can start another run.

The service's own files are enough to bring this about, since it stops writing them while there's still a
little room. With 2,500,000 bytes free, a log of 400,000 lines of `?` was accepted, and its run failed in the
same way, with 1.7 MB still free. So a disk that fills on a Friday night fails the runs that were waiting.

### For the owner to decide

These add to the eight in the review below. NOTES.md and README.md allow both, and each was seen.

1. **Two busy teams hold up every other.** With two teams each checking two logs of 1.1 GB, a third team's run
   took 88 s, against 1.3 s on an idle server. It waits for one of those four to end, however small it is.
2. **The four workers get one core's worth of time between them.** On four cores, one run took 3.6 s, and four
   at once took 14.6 s, with 14.9 s of processor time. So one team's two logs of unreadable lines slowed
   another team's run from 1.3 s to 16 s.

## 2027-01-07, of 4ecef7a (ignore lists)

**No bug found.** These were tried on the built server, with a mail relay beside it:

- The ticket's six cases, the edges of an entry and a list, and misspelled, repeated and null fields.
- Logs with CR LF, bare CRs, tabs, a byte order mark, UTF-16, NULs or gzip, and ones that were empty, cut
  short or doubled. Odd log names, and addresses that look like a colleague's. A log of exactly 4 GiB, and
  one a byte longer.
- A stranger asking for a team's rows, a repeated upload with the same and with another body, eight
  callers at once, and an upload that breaks off.
- Six stops and kills during a backlog, deleting a log as it's checked, a damaged stored log, and a report
  that's over the quota. In simulation, restarts that fall after a job's time for retries is up.
- A relay that defers or refuses one engineer, or hangs up on large mail, while another team waits for theirs.
- The previous version's data, with a run under way. Reruns gave the same reports and mails.

### For the owner to decide

Each of these is a gap that README.md or NOTES.md names, and each was seen. Earlier tickets chose the
rules behind 1 and 3 to 6. `brake` is laid out as in the ticket, and any period is 10 ms.

1. **One line out of time order lets a dead controller conform.** With a period and `"ignore": ["gateway",
   "tester"]`, the lines `0.00 brake 0000ff`, `0.01 brake 0101fd` and `3600 gateway 00` give `silent for the
   last 3599.990000 s`. Add `0.005 tester 02`, and the result is `conforms, with no faults in 4 frames; 2
   frames ignored`. The log ends at its last line's time, so this is by the rules, but it's the harm that
   rule 9 is about. A tester with its own clock would do it, or two captures joined into one file. The
   start has the same gap, and so does a log without a list, if a sender's lines are out of order.
2. **An ignored sender can still keep a log from conforming.** With a period, `0 tester 02` before brake's
   first frame at 5.00 gives brake a silence (open question 2). And a tester that stamps its lines in
   milliseconds since 1970, as in `1799333036999 tester 02`, has each of them listed as unreadable.
3. **Some replays and losses conform.** With no period, replaying the last 16 or 32 frames conforms, and so
   does losing 16. With a period, so does a lap that's replayed on time, or a copy from 15 back.
4. **Replays and drops are taken for each other.** With no period, replaying the last 12 frames is `4 frames
   dropped`. Nine lost frames, just after the data changed for one frame, gave six replays, a stuck counter
   and no drops. With a period, a copy that comes when its counter is next due is `12 frames dropped`.
5. **One flipped bit in a counter is 16 drops.** Counters 0, 1, 10 and 3, where the 10 is a damaged 2 and has
   a bad checksum, are tallied with 16 dropped, with a period or without. Nothing was lost.
6. **One account can stop every team's uploads.** With `STET_MEMORY=128M`, a minute of reruns under a schema
   of 256 senders left another team getting 507.
7. **A relay that hangs up on a large mail holds back its summary too.** The mail was still pending after
   six tries, and NOTES.md says that the summary then takes 3 days. Other mail wasn't delayed.
8. **A long list is slower.** A 4 GiB log that's nine tenths ignored took 57 s with 256 names listed, and
   17 s with one `*` entry for them all.
