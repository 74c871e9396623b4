// Follows one sender's 4-bit rolling counter, and tells wraparound, drops and replays apart.
import ./schema { Counter }

pub type CounterFault =
  | replay
  | stuck  // The counter didn't move, but the payload did.
  | gap(from: Counter, dropped: Int)

// For each value of the counter, the payload that it last came with.
type Payloads = List<List<u8>?> where it.size == 16

// What a sender has sent so far, apart from replays.
pub type History {
  pub readonly latest: Counter? = none,
  pub readonly payloads: Payloads,
  // Whether the latest frame's payload is the one that its counter came with the time before.
  pub readonly is_cycling: Bool = false,
}

pub fn History.new() -> History {
  claim result.latest is none

  History { payloads: List.filled(16, none) }
}

// Judges the sender's next frame, and remembers it.
pub fn History.follow(edit self, counter: Counter, take payload: List<u8>) -> CounterFault? {
  // The rules of SPEC.md.
  claim if old @latest == some(15) and counter == 0 { result is none }
  claim if old @latest == some(counter) and (old @payloads)[counter] == some(old payload) {
    result is some(:replay)
  }

  claim if old @latest is some(last) {
    every k in 2..16 {
      if counter == (last + k) % 16 {
        result is some(:gap(from, dropped)) and from == last and dropped == k - 1
          or k >= 9 and result is some(:replay)
      }
    }
  }

  // No false alarms, and no missed ones.
  claim (result is none) == (old @latest is none or old @latest == some((counter + 15) % 16))
  claim if result is some(:replay) { (old @payloads)[counter] == some(old payload) }
  claim (result is some(:stuck))
    == (old @latest == some(counter) and (old @payloads)[counter] != some(old payload))

  // The frame after a replay is judged as if the replay hadn't come, so it shows no drop for it.
  claim if result is some(:replay) {
    identical(self, old self)
  } else {
    @latest == some(counter) and @payloads[counter] == some(old payload)
  }

  fault = @fault_in(counter, payload)
  if fault is not some(:replay) {
    @latest = counter
    @is_cycling = @came_with(counter, payload)
    @payloads[counter] = payload
  }

  fault
}

fn History.fault_in(self, counter: Counter, payload: [u8]) -> CounterFault? {
  latest = try @latest
  match (counter - latest).floor_mod(16) {
    0 => if @came_with(counter, payload) { :replay } else { :stuck }
    1 => none
    // These values are nearer behind the latest than ahead of it.
    9..=15 if @is_older_frame(latest, counter, payload) => :replay
    steps => :gap(from: latest, dropped: steps - 1)
  }
}

// A sender whose data is steady, or goes round in a cycle, sends the same frames on each lap of its
// counter. So a match with an older frame only shows a replay if the sender's data has moved on.
fn History.is_older_frame(self, latest: Counter, counter: Counter, payload: [u8]) -> Bool {
  @came_with(counter, payload) and not @came_with(latest, payload) and not @is_cycling
}

fn History.came_with(self, counter: Counter, payload: [u8]) -> Bool {
  @payloads[counter] is some(earlier) and earlier == payload
}

// Whatever came before, a frame that's sent twice running is a replay the second time.
pub proof fn second_copy_is_a_replay(history: History, counter: Counter, payload: List<u8>) {
  claim second_verdict(history, counter, payload) is some(:replay)
}

fn second_verdict(take history: History, counter: Counter, payload: List<u8>) -> CounterFault? {
  _ = history.follow(counter, payload)
  history.follow(counter, payload)
}
