# Notes

## Open questions
None.

## Rules that must always hold
1. A frame's checksum is its other bytes added up one by one, modulo 256, and inverted.
2. A counter's wrap from 15 to 0 is a step like any other, and never itself a fault.
3. A gap of k steps is reported as k−1 dropped frames. When the clock and the counter agree on the gap, as
   they can for up to a day, that holds for any k and any data, unless the frame repeats the one before the gap.
4. A repeated counter value with an identical payload is reported as a replay, never as a drop. A copy
   from n counts back has the same counter as a gap of 16−n steps, so "Counters" below says which it is.
5. Every frame in my log appears exactly once in the report's tally.
6. Once my upload is accepted, the log is kept and I get its report, even if the server crashes. No run is
   ever given up for lack of room on the disk.
7. Nobody outside my team sees or changes our logs, schemas or reports.
8. A finished run's schema version, engineer, tally and report never change.
9. Whatever the order of its lines, a log never conforms if a sender with a period goes unheard for longer
   than its period plus tolerance, between the log's earliest and latest times.
10. An ignored frame is never reported as a fault.
11. Within the limits, deleting a log never fails because of its runs.

## Other rules
### Frames
- Frames are numbered from 1. A line's limit of 64 KiB doesn't count its LF or CR LF.
- A frame of the wrong length doesn't have its checksum checked. If it's too short to have a counter, the next frame shows a gap.
- A time's digits after the microseconds are dropped, and not rounded.

### Ignored frames
- A run always shows `ignored`, in each sender's tally too, where it's 0. A report only has that column, as its last, if the list has an entry.
- The result's number of frames includes the ignored ones. If there are any, it ends with their count, whatever else it says.

### Counters
- A sender's first frame may have any counter.
- Each later frame is judged against its sender's latest frame that had a counter and wasn't a replay. A counter is believed even if its frame's length is wrong.
- A frame's distance is its time minus that frame's, and n is the distance in periods, rounded to the nearest, halves up. The first rule that fits decides:
  1. The same counter and payload as that frame is a replay, whatever the time.
  2. If the sender has a period, n is at least 1, the distance is at most a day, and n steps lead to this counter, the frame is n steps on, with n−1 dropped.
  3. The same counter with a different payload is a "stuck counter", and not 15 drops.
  4. A copy of the last frame that had a counter 1 to 7 behind, or 1 to 14 if the sender has a period, is a replay if the sender's data has moved on: the latest payload isn't the copy's, and isn't the one that the latest counter came with the time before.
  5. Any other frame is as many steps on as its counter shows, from 1 to 15.

### Timing and silence, for a sender with a period
- A frame is due at a distance of one period for each step, or one period if its counter is stuck. If it misses by more than the tolerance, it's early or late by the whole of the miss.
- A schema is shown as it was published, so a tolerance that was left out isn't shown. A null period or tolerance gets 400.
- Replays, and frames with no counter or no earlier one, aren't timed.
- Counters and timing follow the file's order, even where its times don't.
- A sender's earliest frame is listed with a silence if it's more than period plus tolerance after the start, and its latest if it's that long before the end. Either may be a replay or a damaged frame. A sender that sent nothing has no silences.
- Among frames with equal times, the earliest is the first in the file, and the latest is the last.

### Reports
- A frame's faults are listed in the order format, counter, timing, and it's tallied under the first. Silences follow all other faults, in the schema's order, start before end.
- Dropped frames aren't in the log, so they're counted beside the tally's frames. The frame that shows the gap is tallied as "after a gap".
- Silences are counted beside the frames too, so a frame that's listed with one can be "ok". The result mentions them.
- A run's tally always has `early`, `late` and `silences`. A report only has those columns if its schema has a period, and a mail only names the counts that aren't 0.

### Mail, runs and teams
- A report of up to 1 MiB is attached as text, and a larger one is compressed with gzip.
- Up to eight mails are tried at a time. So a summary that's due within two hours of its report's first failure can be later, if the relay keeps dozens of reports waiting for minutes each.
- If a relay that's failing on all mail recovers in the middle of a try, the summary may come just before the report, and the run's `mail` is `sent`.
- The mail goes to the engineer who started the run, unless they leave the team or the log is deleted before the mail has been handed to the relay. After a crash it may come twice, with the same Message-ID.
- A run fails at once if its report would go over the team's quota. Whenever a run fails, the engineer is mailed why.
- A run's 6 hours and a mail's 3 days count from its first failure.
- A run stays queued for as long as the disk lacks room for its report or can't be written, or the server's memory is full. It looks for room at least every 10 minutes, and its 6 hours start afresh after such a wait.
- There's no way to reset a password or to delete an account or a team.
- A team's engineers all have the same rights, and the last one can't leave. They can add anyone who has signed up, without asking them, which also shows whether an address has an account.
- An engineer can start 20 teams. A team can have 200 engineers, 1,000 schema versions and 10,000 runs.
- A log in older data that has more than 100 runs keeps them, and can be deleted too. Its oldest runs go first, so if that's cut short, it keeps at least its newest 100, and can be deleted again.
