# Notes

## Open questions
1. **What counts as a "repeated" counter value?** A sender whose data doesn't change repeats every
   frame each 16 frames, so it can't mean any earlier value. And a copy from n counts back has the same
   counter as a gap of 16−n steps, so rules 3 and 4 below can't both hold for it. Here a copy of the
   sender's latest frame is always a replay. So is a copy of the last frame that had a counter 1 to 7
   behind it, if the sender's data has moved on: the latest payload isn't the copy's, and isn't the one
   that the latest counter came with the time before. Any other copy is judged by its counter alone, and
   the frame after a replay is judged as if the replay hadn't come. That's wrong in these cases:
   - A copy from 8 to 14 back, or a nearer one if the data hasn't moved on, is reported as drops. So a
     replay of the last 12 frames is "4 frames dropped".
   - A replay of the last 16 or 32 frames looks like data that goes round with the counter. It's no
     fault, and the log can "conform".
   - A gap of 9 or more steps is reported as replays if the data changed just before it and then changed
     back, or if it goes round with the counter and the latest counter hasn't come twice. If such a
     "replay" has the counter 15, the 0 after it can be reported as a fault, against rule 2.

   Taking more copies for replays would call some single drops replays. The alternative is for a schema
   to give each sender's period, or to say that its data is new in every frame.
2. **Is the counter of a damaged frame to be believed?** SPEC.md checks each frame's counter, so it
   is, even if the frame's length or checksum is wrong. If the damage hit the counter itself, the
   report shows gaps beside the bad checksum.
3. **What do a log and a schema look like?** SPEC.md doesn't say. README.md gives the formats chosen.
4. **What if the full report can't be mailed?** Hours of faults can be larger than any mailbox takes.
   If the report is over `MAX_ATTACHMENT_BYTES`, or the relay refuses it for good, the summary is
   mailed with the path to download it from. If anything else keeps the report from going, as when the
   relay hangs up on it, the summary only comes after 3 days of trying.
5. **Who may use the service?** Anyone who can reach it and confirm an address can sign up and start a
   team. There's no way to reset a password or to delete an account or a team.
6. **How much of the server may one account take?** The limits are for each team, and an account can
   start 20. The alternatives are to limit who may sign up, or to count the limits by account.
   - Runs are kept in memory. With 256 senders a team's 10,000 take 450 MB, and a minute to make. Once
     memory is full, every team's uploads get 507. Deleting a log with nearly 10,000 runs holds up other
     writes for about a second, and while memory is full it can get 507 too, until `STET_MEMORY` is raised.
   - Two teams can take all four workers, and a third then waits for a run to end. The workers share one
     core, so beside one team's logs of nothing but faults, another's check took 12 times as long.

## Rules that must always hold
1. A frame's checksum is its other bytes added up one by one, modulo 256, and inverted.
2. A counter that goes from 15 to 0 is never reported as a fault.
3. A gap of k steps is reported as k−1 dropped frames.
4. A repeated counter value with an identical payload is reported as a replay, never as a drop.
5. Every frame in my log appears exactly once in the report's tally.
6. Once my upload is accepted, the log is kept and I get its report, even if the server crashes.
7. Nobody outside my team sees or changes our logs, schemas or reports.
8. A finished run's schema version, engineer, tally and report never change.

## Other rules
- Frames are numbered from 1. Any line that isn't blank or a comment is a frame, even if it's unreadable. So is any line over 64 KiB, not counting its LF or CR LF.
- A frame's payload is all of it but its counter and its checksum.
- A sender's first frame may have any counter.
- A repeated counter with a different payload is a "stuck counter", and not 15 drops.
- A frame of the wrong length doesn't have its checksum checked. If it's too short to have a counter, the next frame shows a gap.
- A frame with a fault in its format and one in its counter has both listed, and is tallied under the first.
- Dropped frames aren't in the log, so they're counted beside the tally's frames. The frame that shows the gap is tallied as "after a gap".
- A log only "conforms" if it has no faults and every sender in the schema is in it.
- A report of up to 1 MiB is attached as text, and a larger one is compressed with gzip.
- The mail goes to the engineer who started the run, unless they leave the team or the log is deleted before the mail has been handed to the relay. After a crash it may come twice, with the same Message-ID.
- A run that keeps failing is given up after 6 hours, or at once if the team's quota has no room for its report, and the engineer is mailed why. A mail is given up after 3 days. Both times count from the first failure, and a run waits out a disk that can't be written.
- Four runs are checked at a time, and at most two of them are one team's.
- A team's engineers all have the same rights, and the last one can't leave. They can add anyone who has signed up, without asking them, which also shows whether an address has an account.
- An engineer can start 20 teams. A team can have 200 engineers, 1,000 schema versions and 10,000 runs.
