// Puts the built server under load, with ordinary clients on real sockets: many caravans at once, a
// flood, and a sudden hang-up. A test that needs a client with a small receive buffer or a
// half-closed socket goes in slow_reader.py. One that needs no real socket goes in src/scenes/.
import exec
import net
import settings
import tasks
import unix
import server/listener

const caravan_count = 50
const caravan_size = 7
const loads: [Str] = ["6 salt", "6 sponges", "6 wool", "6 pots", "2 salt 2 sponges 1 wool 1 pot"]
const roads: [Str] = ["ford", "bridge", "climb"]

// The connection only borrows the socket, which closes when this is dropped.
type Client { socket: net.Conn, connection: listener.Connection }

fn Client.new(port: net.Port) -> Client {
  socket = net.connect("127.0.0.1", port)
  connection = listener.wrap_outgoing(socket.id(), 30s)
  Client { socket, connection }
}

fn Client.send(edit self, text: Str) { @connection.send(text) }

fn Client.read_line(edit self) -> Text { @connection.read_line(1000).utf8_lossy() }

fn Client.read_until(edit self, wanted: Str) {
  while @read_line() != wanted {}
}

// Decides one trader's moves.
type Trader {
  caravan: Int,
  seat: Int,
  forks: Int = 0,
  suspect: Text = "",
  has_seen_opening: Bool = false,  // at this fork
}

fn Trader.name(self) -> Text { "trader{@seat}" }

fn Trader.always_declares_wool(self) -> Bool { @seat % 2 == 1 }

// Returns what to type, if this line calls for anything.
fn Trader.answer(edit self, line: Str) -> Text? {
  if line.starts_with("=== Fork") { (@forks, @has_seen_opening) = (@forks + 1, false) }
  if line.contains("'s bag is opened") { @has_seen_opening = true }
  if line.contains("  declared ") { @suspect = line.words().first() else panic("no name") }

  if line.starts_with("{@name()} joins") and line.count(",") == caravan_size - 1 {
    "start"
  } else if line.starts_with("> Pack") {
    "pack {loads[(@caravan + @seat) % loads.size]}"
  } else if line.starts_with("> Declare") {
    if @always_declares_wool() { "declare 6 wool" } else { "declare truth" }
  } else if line.starts_with("> Vote for a road") {
    "vote {roads[(@caravan + @forks + @seat / 3) % roads.size]}"
  } else if line.starts_with("> Vote for a bag") {
    if @has_seen_opening { _ = tasks.sleep(2s) }  // At a fork's later balks, a vote has to wait.
    "open {@suspect}"
  } else {
    none
  }
}

// Plays as far as the market, and returns all the lines that the trader heard.
fn Trader.travel(edit self, port: net.Port, hired: Size) -> List<Text> {
  var client = Client(port), heard = List<Text>()
  client.send("join {@name()} caravan{@caravan}\n")
  if hired > 0 { client.send("hire {hired}\nstart\n") }

  loop {
    line = client.read_line()
    if line.starts_with("! ") { panic("a move was refused: {line}") }
    if line.starts_with("> For another journey") { return heard }
    if @answer(line) is some(reply) { client.send("{reply}\r\n") }
    heard.push(line)
  }
}

// Returns the number just before " lb".
fn pounds_in(line: Str) -> Int {
  (before, _) = line.cut_text(" lb")
  before.words().last()?.to_int() else panic("no weight in {line}")
}

fn check_weight(heard: [Text]) {
  reading = heard.last_where(line => line.starts_with("The scale says")) else panic("no scale")
  market = heard.find("=== The market ===") else panic("no market")
  sold_weight = heard[market..].filter(line => line.ends_with(" lb)")).sum(line => pounds_in(line))
  if sold_weight != pounds_in(reading) { panic("{reading} But the bags weigh {sold_weight}.") }
}

fn check_rewards(trader: Trader, heard: [Text]) {
  var is_bluffing = false, bluffs = 0
  for line in heard {
    if line.starts_with("Your bag: ") {
      is_bluffing = trader.always_declares_wool() and not line.contains("6 wool")
    }

    if line.starts_with("{trader.name()}'s bag is opened") { is_bluffing = false }
    if line.starts_with("The donkey ") and is_bluffing { bluffs += 1 }
  }

  rewards = heard.count(line => line == "Your bluff earns 2 coins.")
  if rewards != bluffs {
    panic("{bluffs} bluffs got through, and {rewards} were rewarded")
  }
}

// Plays one trader's journey and checks what they heard. Returns how many times the donkey balked.
fn play(port: net.Port, caravan: Int, seat: Int, hired: Size = 0) -> Int {
  var trader = Trader { caravan, seat }
  heard = trader.travel(port, hired)
  forks = heard.count(line => line.starts_with("=== Fork"))
  if forks != 4 { panic("there were {forks} forks") }
  check_rewards(trader, heard)
  check_weight(heard)
  heard.count(line => line.starts_with("THE DONKEY BALKS"))
}

fn play_full_caravans(port: net.Port) {
  balks = tasks.map_index(caravan_count * caravan_size, i => {
    play(port, i / caravan_size, i % caravan_size)
  })

  if balks.sum() == 0 { panic("no donkey ever balked") }
}

fn play_alone(port: net.Port) {
  balks = tasks.map_index(caravan_count * caravan_size, i => {
    play(port, caravan_count + i, 0, hired: caravan_size - 1)
  })

  if balks.sum() == 0 { panic("no computer trader ever met a balk") }
}

const visits = 300
const speeches = 58
const speech_size = 490

// Returns Ann and Bob, who are alone in the caravan and have read everything so far.
fn seat_ann_and_bob(port: net.Port, caravan: Str) -> (Client, Client) {
  var ann = Client(port), bob = Client(port)
  ann.send("join ann {caravan}\n")
  ann.read_until("ann joins the caravan '{caravan}'. Here: ann. Waiting for 3 more.")
  bob.send("join bob {caravan}\n")
  arrival = "bob joins the caravan '{caravan}'. Here: ann, bob. Waiting for 2 more."
  bob.read_until(arrival)
  ann.read_until(arrival)
  (ann, bob)
}

// Ann stops reading and Bob keeps up, while a stranger keeps joining, talking and quitting.
fn flood(port: net.Port) {
  var (ann, bob) = seat_ann_and_bob(port, "oasis")
  for _ in 0..visits {
    var eve = Client(port), heard = 0
    eve.send("join eve oasis\n{"say {"x".repeat(speech_size)}\n".repeat(speeches)}quit\n")
    eve.read_until("Goodbye.")
    loop {
      line = bob.read_line()
      if line == "eve has left." { break }
      if line.strip_prefix("eve says: ") is some(said) { heard += said.size }
    }

    if heard != speeches * speech_size { panic("bob heard only {heard} letters of a visit") }
  }

  ann.read_until("Some talk was skipped, because you fell behind.")
  ann.send("look\n")
  ann.read_until("Here: ann, bob. Waiting for 2 more.")
  bob.send("say hello\n")
  ann.read_until("bob says: hello")
}

// A reply to a closed socket fails, and that mustn't lose the lines that came before the hang-up.
fn part_in_haste(port: net.Port) {
  var (ann, bob) = seat_ann_and_bob(port, "dune")
  bob.send("say bye\n".repeat(8))
  Net.close(take bob.socket)
  for count in 0..8 {
    if ann.read_line() != "bob says: bye" { panic("ann heard only {count} of 8 speeches") }
  }
}

fn main() {
  program = Env.get("PROGRAM") else panic("PROGRAM isn't set")
  port = settings.port("PORT") else panic("PORT isn't set")
  command = exec.any_program(program, ["--listen", "127.0.0.1:{port}"])
  :started(server) = exec.start(command, exec.Start { output: :pipe, error: :inherit })
    else panic("the server didn't start")
  if Exec.stream(server, :output)?.next() is none { panic("the server didn't start") }

  _ = tasks.all(() => play_full_caravans(port), () => play_alone(port))
  flood(port)
  part_in_haste(port)

  // On Windows, :term is a kill.
  stopped = exec.stop(server, :term, 10s)
  if stopped is not :exited(0) and Process.system() is not :windows {
    panic("the server didn't stop cleanly")
  }
}
