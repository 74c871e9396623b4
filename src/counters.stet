// Follows one sender's 4-bit rolling counter, and tells wraparound, drops and replays apart.
import ./log_lines { Micros }
import ./schema { Counter }
import ./timing { Pace }

pub type CounterFault =
  | replay
  | stuck  // The counter didn't move, but the payload did.
  | gap(from: Counter, dropped: Int)

// For each value of the counter, the payload that it last came with.
type Payloads = List<List<u8>?> where it.size == 16

// A frame, as far as its counter's rules go.
pub spec data Sent { counter: Counter, payload: List<u8>, time: Micros }

pub spec fn Sent.is_copy_of(self, other: Sent) -> Bool {
  @counter == other.counter and @payload == other.payload
}

// What a sender has sent so far, apart from replays.
pub type History {
  pub readonly pace: Pace?,
  pub readonly earlier: ProofOnly<List<Sent>> = proof_only([]),
  pub readonly latest: Counter? = none,
  pub readonly latest_time: Micros? = none,
  pub readonly payloads: Payloads,
  // Whether the latest frame's payload is the one that its counter came with the time before.
  pub readonly is_cycling: Bool = false,
}
  claim @latest == @earlier.last()?.counter and @latest_time == @earlier.last()?.time
  claim every counter in 0..16 { @payloads[counter] == last_payload(@earlier, counter) }
  claim @is_cycling == ends_with_repeat(@earlier)

spec fn last_payload(earlier: [Sent], counter: Int) -> List<u8>? {
  claim (result is none) == every sent in earlier { sent.counter != counter }
  claim if result is some(payload) {
    any sent in earlier { sent.counter == counter and sent.payload == payload }
  }

  last = earlier.last() else return none
  if last.counter == counter {
    last.payload
  } else {
    last_payload(earlier[..earlier.size - 1], counter)
  }
}

// Whether this is a copy of the last frame that had its counter.
spec fn is_repeat(earlier: [Sent], next: Sent) -> Bool {
  last_payload(earlier, next.counter) == some(next.payload)
}

spec fn ends_with_repeat(earlier: [Sent]) -> Bool {
  earlier.last() is some(last) and is_repeat(earlier[..earlier.size - 1], last)
}

// The number of steps that the clock and the counter agree on, if they do.
pub spec fn agreed_steps(pace: Pace?, earlier: [Sent], next: Sent) -> Int? {
  last = try earlier.last()
  n = try (try pace).whole_periods(next.time - last.time)
  if (last.counter + n) % 16 == next.counter { n } else { none }
}

// Whether the clock shows a lap or more that the counter can't. It never does with no period.
pub spec fn has_lapped(pace: Pace?, earlier: [Sent], next: Sent) -> Bool {
  agreed_steps(pace, earlier, next) is some(n) and n >= 16
}

// The whole rule, as NOTES.md gives it. `earlier` is the sender's frames, apart from replays.
pub spec fn fault_after(pace: Pace?, earlier: [Sent], next: Sent) -> CounterFault? {
  last = earlier.last() else return none
  if next.is_copy_of(last) { return :replay }
  if agreed_steps(pace, earlier, next) is some(n) {
    return if n == 1 { none } else { :gap(from: last.counter, dropped: n - 1) }
  }

  if next.counter == last.counter { return :stuck }

  steps = (next.counter + 16 - last.counter) % 16
  has_moved_on = next.payload != last.payload and not ends_with_repeat(earlier)
  furthest_back = if pace is none { 7 } else { 14 }
  if 16 - steps <= furthest_back and is_repeat(earlier, next) and has_moved_on { return :replay }
  if steps == 1 { none } else { :gap(from: last.counter, dropped: steps - 1) }
}

pub fn History.new(pace: Pace?) -> History {
  claim result.latest is none and result.earlier.size == 0 and result.pace == pace

  History { pace, payloads: List.filled(16, none) }
}

// Judges the sender's next frame, and remembers it.
pub fn History.follow(
  edit self,
  counter: Counter,
  take payload: List<u8>,
  time: Micros,
) -> CounterFault? {
  spec next = Sent { counter, payload: old payload, time }
  claim result == fault_after(@pace, old @earlier, next) and @pace == old @pace
  claim @earlier == if result is some(:replay) { old @earlier } else { old @earlier + [next] }

  spec agreed = agreed_steps(old @pace, old @earlier, next)
  spec is_lapped = has_lapped(old @pace, old @earlier, next)

  // The rules of SPEC.md.
  claim if old @latest == some(15) and counter == 0 and not is_lapped { result is none }
  claim if old @latest == some(counter) and (old @payloads)[counter] == some(old payload) {
    result is some(:replay)
  }

  claim if old @latest is some(last) and not is_lapped {
    every k in 2..16 {
      if counter == (last + k) % 16 {
        result is some(:gap(from, dropped)) and from == last and dropped == k - 1
          or (k >= 9 or @pace is not none) and agreed is none and result is some(:replay)
      }
    }
  }

  // No false alarms, and no missed ones.
  claim (result is none)
    == (old @latest is none or old @latest == some((counter + 15) % 16) and not is_lapped)
  claim if result is some(:replay) { (old @payloads)[counter] == some(old payload) }
  claim (result is some(:stuck))
    == (old @latest == some(counter)
      and (old @payloads)[counter] != some(old payload)
      and not is_lapped)

  // The frame after a replay is judged as if the replay hadn't come, so it shows no drop for it.
  claim if result is some(:replay) {
    identical(self, old self)
  } else {
    @latest == some(counter) and @payloads[counter] == some(old payload)
  }

  fault = @fault_in(counter, payload, time)
  if fault is not some(:replay) {
    @is_cycling = @came_with(counter, payload)
    @earlier = proof_only(@earlier + [Sent { counter, payload, time }])
    @latest = counter
    @latest_time = time
    @payloads[counter] = payload
  }

  fault
}

fn History.fault_in(self, counter: Counter, payload: [u8], time: Micros) -> CounterFault? {
  latest = try @latest
  moved = (counter - latest).floor_mod(16)
  if moved == 0 and @came_with(counter, payload) { return :replay }
  if @steps_by_clock(time) is some(steps) and steps % 16 == moved {
    return if steps == 1 { none } else { :gap(from: latest, dropped: steps - 1) }
  }

  // With no clock to vouch for gaps, only the values that are nearer behind the latest than ahead
  // of it can be replays.
  may_be_behind = @pace is not none or moved >= 9
  match moved {
    0 => :stuck
    1 => none
    _ if may_be_behind and @is_older_frame(latest, counter, payload) => :replay
    steps => :gap(from: latest, dropped: steps - 1)
  }
}

fn History.steps_by_clock(self, time: Micros) -> Int? {
  (try @pace).steps_in(time - try @latest_time)
}

// A sender whose data is steady, or goes round in a cycle, sends the same frames on each lap of its
// counter. So a match with an older frame only shows a replay if the sender's data has moved on.
fn History.is_older_frame(self, latest: Counter, counter: Counter, payload: [u8]) -> Bool {
  @came_with(counter, payload) and not @came_with(latest, payload) and not @is_cycling
}

fn History.came_with(self, counter: Counter, payload: [u8]) -> Bool {
  @payloads[counter] is some(earlier) and earlier == payload
}

// A sender whose data never changes has each of its gaps reported, however long.
pub proof fn steady_data_hides_no_gap(pace: Pace?, earlier: [Sent], next: Sent, k: Int) {
  require every sent in earlier { sent.payload == next.payload }
  require earlier.size > 0
    and 2 <= k <= 15
    and next.counter == (earlier[earlier.size - 1].counter + k) % 16
  claim fault_after(pace, earlier, next) is some(:gap(_, dropped))
    and dropped == (agreed_steps(pace, earlier, next) else k) - 1
}

// So does one whose data goes round with its counter, once its latest counter has come twice.
pub proof fn cycling_data_hides_no_gap(
  pace: Pace?,
  earlier: [Sent],
  last: Sent,
  next: Sent,
  k: Int,
) {
  require any sent in earlier { sent.counter == last.counter }
  require every sent in earlier {
    if sent.counter == last.counter { sent.payload == last.payload }
  }

  require 2 <= k <= 15 and next.counter == (last.counter + k) % 16
  claim fault_after(pace, earlier + [last], next) is some(:gap(_, dropped))
    and dropped == (agreed_steps(pace, earlier + [last], next) else k) - 1
}

// If a sender's data is new in each frame, a copy of a frame that's up to 7 counts behind is a
// replay, unless that counter has come again since. With a period it can be 14 behind, unless it
// comes just when that counter is next due.
pub proof fn recent_copy_is_a_replay(pace: Pace?, earlier: [Sent], at: Int, next: Sent) {
  require every i in 0..earlier.size {
    every j in 0..i { earlier[i].payload != earlier[j].payload }
  }

  require 0 <= at < earlier.size and next.is_copy_of(earlier[at])
  require any back in 0..=14 {
    (earlier[at].counter + back) % 16 == earlier[earlier.size - 1].counter
      and if pace is none { back <= 7 } else { agreed_steps(pace, earlier, next) is none }
  }

  require every i in at + 1..earlier.size { earlier[i].counter != earlier[at].counter }
  claim fault_after(pace, earlier, next) is some(:replay)
}

// Nobody is accused of replaying a frame that they hadn't sent.
pub proof fn replay_was_sent_before(pace: Pace?, earlier: [Sent], next: Sent) {
  claim if fault_after(pace, earlier, next) is some(:replay) {
    any sent in earlier { next.is_copy_of(sent) }
  }
}

// Whatever came before, a frame that's sent twice running is a replay the second time. But if the
// first was a replay too, the second is judged by an earlier frame, and the clock may show a gap.
pub proof fn second_copy_is_a_replay(
  history: History,
  counter: Counter,
  payload: List<u8>,
  times: (Micros, Micros),
) {
  spec second_copy = Sent { counter, payload, time: times.1 }
  claim match two_verdicts(history, counter, payload, times) {
    (_, some(:replay)) => true
    (some(:replay), _) => agreed_steps(history.pace, history.earlier, second_copy) is not none
    else => false
  }
}

fn two_verdicts(
  take history: History,
  counter: Counter,
  payload: List<u8>,
  times: (Micros, Micros),
) -> (CounterFault?, CounterFault?) {
  first = history.follow(counter, payload, times.0)
  (first, history.follow(counter, payload, times.1))
}
