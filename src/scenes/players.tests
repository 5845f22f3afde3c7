// The tests in this folder are scenes. They run the real main on a simulated network and clock, so
// a wait takes no time and a race can be repeated. This file has the helpers that they share.
import tasks
import server/scenarios { Reply, write_bytes }
import ../main

pub fn with_server(turn_seconds: Int? = none, scenario: fn()) {
  var flags: List<Text> = ["--listen", "127.0.0.1:8090"]
  if turn_seconds is some(seconds) { flags.append(["--turn-seconds", "{seconds}"]) }
  scenarios.run(main.main, settings: flags, scenario)
}

pub fn text_of(reply: Reply) -> Text { reply.bytes().utf8_lossy().replace("\r\n", "\n") }

// Sends text on the named connection, which stays open, and returns the lines that arrive.
pub fn exchange(connection: Str, text: Str) -> Text {
  text_of(write_bytes(connection, text, 200ms))
}

pub fn send(connection: Str, line: Str) -> Text { exchange(connection, "{line}\n") }

pub fn receive(connection: Str) -> Text { exchange(connection, "") }

// Each joins on a connection of the same name, and has read everything so far.
pub fn gather(names: [Str], caravan: Str = "well") {
  for name in names { _ = send(name, "join {name} {caravan}") }
  for name in names { _ = receive(name) }
}

pub const four: [Str] = ["ann", "bob", "cy", "di"]

// They all send the line at once. Returns all that the first of them then hears.
pub fn all_send(names: [Str], line: Str) -> Text {
  tasks.map(names, name => send(name, line))[0] + tasks.map(names, name => receive(name))[0]
}

pub fn start_journey() {
  gather(four)
  _ = send("ann", "start")
  for name in four { _ = receive(name) }
}

// That trader's first row in a table, with one space between its words.
pub fn row_of(name: Str, text: Str) -> Text {
  row = text.lines().first_where(line => line.starts_with("  {name} ")) else panic("no row: {text}")
  row.words().list().join(" ")
}

// Ann, who is the only person, makes the move that the last prompt asks for.
pub fn answer_prompt(heard: Str, road: Str = "ford") -> Text {
  lines = heard.lines()
  at = lines.find_last_where(line => line.starts_with("> ")) else panic("no prompt in {heard}")
  send("ann", match lines[at].words().list() {
    [_, "Pack", ..] => "pack 6 salt"
    [_, "Declare", ..] => "declare 6 wool"
    [_, "Vote", _, _, "bag", ..] => "open {lines[at - 1].trim().cut(' ').0}"
    else => "vote {road}"
  })
}

pub type Repeats = Int where 0 <= it <= 200

// Something that a player might paste, which isn't a move.
pub type Clutter = blanks(Repeats) | talk(Repeats) | typos(Repeats) | unfinished(Repeats)

pub fn Clutter.pasted(self) -> Text {
  match self {
    :blanks(count) => "\n".repeat(count)
    :talk(count) => "say me\r\n".repeat(count)
    :typos(count) => "dance\n".repeat(count)
    :unfinished(count) => "on and on ".repeat(count)
  }
}
