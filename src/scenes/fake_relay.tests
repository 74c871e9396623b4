// A mail relay whose trouble depends on a mail's size, which a scene's own relay can't do. Pass
// `serve` to the scene as `beside`, and provide `Relay`.
import net
import streams
import tasks

pub const port: net.Port = 2525

// What the relay does with a mail that's over its size.
pub type Trouble =
  | hangs_up
  | stops_reading
  | reads_slowly
  | defers
  | hangs_up_at_end
  | never_answers

pub data Mail { at: Moment, text: Text }

pub type Mood = well | down | troubled(Trouble, over_bytes: Int)

pub shared type FakeRelay { pub mood: Mood, pub mails: List<Mail> = [] }

pub port Relay {
  current_mood() -> Mood
  accept(mail: Mail)
}

pub FakeRelay is Relay {
  fn current_mood(self) -> Mood { @mood }
  fn accept(edit self, mail: Mail) { @mails.push(mail) }
}

pub fn serve() {
  listener = net.listen("127.0.0.1", port) catch e { panic("the relay's port is free: {e}") }
  _ = tasks.workers(() => listener.next_client(), client => talk(client) catch _ {})
}

fn talk(client: net.Conn) {
  if Relay.current_mood() is :down { return }
  var lines = streams.LineReader.new(1000)
  client.add("220 ready\r\n")
  while client.next_line(edit lines) and not lines.line().starts_with("QUIT") {
    if not lines.line().starts_with("DATA") {
      client.add("250 ok\r\n")
      continue
    }

    client.add("354 go on\r\n")
    reply = receive(client, edit lines) else return
    client.add("{reply}\r\n")
  }
}

// Returns the reply to the mail, or none to hang up.
fn receive(client: net.Conn, edit lines: streams.LineReader) -> Text? {
  var text = ""
  loop {
    if not client.next_line(edit lines) { return none }
    if lines.line() == "." { break }
    text.add("{lines.line().utf8_lossy()}\n")
    match trouble_for(text) {
      some(:hangs_up) => return none
      some(:stops_reading) => return hang_up_in(1h)
      some(:reads_slowly) if lines.number % 100 == 0 => _ = tasks.sleep(1m)
      else => {}
    }
  }

  match trouble_for(text) {
    some(:defers) => "451 4.3.0 try later"
    some(:never_answers) => hang_up_in(1h)
    some(_) => none
    none => {
      Relay.accept(Mail { at: Clock.now(), text })
      "250 ok"
    }
  }
}

fn trouble_for(text: Str) -> Trouble? {
  :troubled(trouble, over_bytes) = Relay.current_mood() else return none
  if text.size > over_bytes { trouble } else { none }
}

fn hang_up_in(time: Duration) -> Text? {
  _ = tasks.sleep(time)
  none
}
