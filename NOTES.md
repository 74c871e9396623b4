# Notes

## Open questions
1. **What counts as a "repeated" counter value?** A sender whose data doesn't change repeats every
   frame each 16 frames, so it can't mean any earlier value. Here a replay is a copy of the sender's
   latest frame, or of a frame whose counter is 1 to 7 behind it. An older copy than that is reported
   as a gap. So is one from a sender whose data is steady or repeats with each lap of the counter,
   since it looks exactly like one. The frame after a replay is judged as if the replay hadn't come.
2. **Is the counter of a damaged frame to be believed?** SPEC.md checks each frame's counter, so it
   is, even if the frame's length or checksum is wrong. If the damage hit the counter itself, the
   report shows gaps beside the bad checksum.
3. **What do a log and a schema look like?** SPEC.md doesn't say. README.md gives the formats chosen.

## Rules that must always hold
1. A frame's checksum is its other bytes added up one by one, modulo 256, and inverted.
2. A counter that goes from 15 to 0 is never reported as a fault.
3. A gap of k steps is reported as k−1 dropped frames.
4. A repeated counter value with an identical payload is reported as a replay, never as a drop.
5. Every frame in my log appears exactly once in the report's tally.
6. Once my upload is accepted, the log is kept and I get its report, even if the server crashes.
7. Nobody outside my team sees or changes our logs, schemas or reports.
