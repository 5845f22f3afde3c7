// Plays many full caravans at once against the built server, over real sockets, and floods another.
import exec
import net
import settings
import tasks
import unix
import server/listener

const caravan_count = 50
const caravan_size = 7
const loads: [Str] = ["6 salt", "6 sponges", "6 wool", "6 pots", "2 salt 2 sponges 1 wool 1 pot"]
const roads: [Str] = ["ford", "bridge", "climb"]

// Returns the number just before " lb".
fn pounds_in(line: Str) -> Int {
  (before, _) = line.cut_text(" lb")
  before.words().last()?.to_int() else panic("no weight in {line}")
}

// Plays one trader as far as the market, and returns how many times the donkey balked.
fn play(port: net.Port, caravan: Int, seat: Int, hired: Size = 0) -> Int {
  socket = net.connect("127.0.0.1", port)
  var server = listener.wrap_outgoing(socket.id(), 30s)
  server.send("join trader{seat} caravan{caravan}\n")
  if hired > 0 { server.send("hire {hired}\nstart\n") }

  var suspect = "", scale = 0, sold_weight = 0, is_at_market = false, balks = 0, forks = 0
  var is_bluffing = false, bluffs = 0, rewards = 0, has_opened = false
  loop {
    line = server.read_line(1000).utf8_lossy()
    if line.starts_with("! ") { panic("a move was refused: {line}") }
    if line.starts_with("> For another journey") { break }

    if line.starts_with("The scale says") { scale = pounds_in(line) }
    if line.starts_with("THE DONKEY BALKS") { balks += 1 }
    if line.starts_with("=== Fork") { forks += 1 }
    if line.starts_with("=== The market") { is_at_market = true }
    if is_at_market and line.ends_with(" lb)") { sold_weight += pounds_in(line) }
    if line.contains("  declared ") { suspect = line.words().first() else panic("no name") }

    // At a fork's later balks, a vote has to wait.
    if line.contains("'s bag is opened") { has_opened = true }
    if line.starts_with("=== Fork") { has_opened = false }
    if line.starts_with("> Vote for a bag") and has_opened { _ = tasks.sleep(2s) }

    // The odd seats always declare 6 wool.
    if line.starts_with("Your bag: ") {
      is_bluffing = seat % 2 == 1 and not line.contains("6 wool")
    }

    if line.starts_with("trader{seat}'s bag is opened") { is_bluffing = false }
    if line.starts_with("The donkey ") and is_bluffing { bluffs += 1 }
    if line == "Your bluff earns 2 coins." { rewards += 1 }

    reply = if line.starts_with("trader{seat} joins") and line.count(",") == caravan_size - 1 {
      "start"
    } else if line.starts_with("> Pack") {
      "pack {loads[(caravan + seat) % loads.size]}"
    } else if line.starts_with("> Declare") {
      if seat % 2 == 0 { "declare truth" } else { "declare 6 wool" }
    } else if line.starts_with("> Vote for a road") {
      "vote {roads[(caravan + forks + seat / 3) % roads.size]}"
    } else if line.starts_with("> Vote for a bag") {
      "open {suspect}"
    } else {
      continue
    }

    server.send("{reply}\r\n")
  }

  if forks != 4 { panic("there were {forks} forks") }
  if rewards != bluffs {
    panic("{bluffs} bluffs got through, and {rewards} were rewarded")
  }

  if sold_weight != scale {
    panic("the scale said {scale} lb, but the bags weigh {sold_weight}")
  }

  balks
}

fn play_full_caravans(port: net.Port) {
  balks = tasks.map_index(caravan_count * caravan_size, i => {
    play(port, i / caravan_size, i % caravan_size)
  })

  if balks.sum() == 0 { panic("no donkey ever balked") }
}

fn play_alone(port: net.Port) {
  balks = tasks.map_index(caravan_count * caravan_size, i => {
    play(port, caravan_count + i, 0, hired: caravan_size - 1)
  })

  if balks.sum() == 0 { panic("no computer trader ever met a balk") }
}

const visits = 300
const speeches = 58
const speech_size = 490

fn read_until(edit server: listener.Connection, wanted: Str) {
  loop {
    if server.read_line(1000) == wanted { return }
  }
}

// Ann stops reading and Bob keeps up, while a stranger keeps joining, talking and quitting.
fn flood(port: net.Port) {
  (ann_socket, bob_socket) = (net.connect("127.0.0.1", port), net.connect("127.0.0.1", port))
  var ann = listener.wrap_outgoing(ann_socket.id(), 30s)
  var bob = listener.wrap_outgoing(bob_socket.id(), 30s)
  ann.send("join ann oasis\n")
  read_until(edit ann, "ann joins the caravan 'oasis'. Here: ann. Waiting for 3 more.")
  bob.send("join bob oasis\n")
  read_until(edit bob, "bob joins the caravan 'oasis'. Here: ann, bob. Waiting for 2 more.")

  for _ in 0..visits {
    socket = net.connect("127.0.0.1", port)
    var eve = listener.wrap_outgoing(socket.id(), 30s), heard = 0
    eve.send("join eve oasis\n{"say {"x".repeat(speech_size)}\n".repeat(speeches)}quit\n")
    read_until(edit eve, "Goodbye.")
    loop {
      line = bob.read_line(1000)
      if line == "eve has left." { break }
      if line.strip_prefix("eve says: ") is some(said) { heard += said.size }
    }

    if heard != speeches * speech_size { panic("bob heard only {heard} letters of a visit") }
  }

  read_until(edit ann, "Some talk was skipped, because you fell behind.")
  ann.send("look\n")
  read_until(edit ann, "Here: ann, bob. Waiting for 2 more.")
  bob.send("say hello\n")
  read_until(edit ann, "bob says: hello")
}

// A reply to a closed socket fails, and that mustn't lose the lines that came before the hang-up.
fn part_in_haste(port: net.Port) {
  (ann_socket, bob_socket) = (net.connect("127.0.0.1", port), net.connect("127.0.0.1", port))
  var ann = listener.wrap_outgoing(ann_socket.id(), 30s)
  var bob = listener.wrap_outgoing(bob_socket.id(), 30s)
  ann.send("join ann dune\n")
  read_until(edit ann, "ann joins the caravan 'dune'. Here: ann. Waiting for 3 more.")
  bob.send("join bob dune\n")
  arrival = "bob joins the caravan 'dune'. Here: ann, bob. Waiting for 2 more."
  read_until(edit bob, arrival)
  read_until(edit ann, arrival)

  bob.send("say bye\n".repeat(8))
  Net.close(bob_socket)
  for count in 0..8 {
    if ann.read_line(1000) != "bob says: bye" { panic("ann heard only {count} of 8 speeches") }
  }
}

fn main() {
  program = Env.get("PROGRAM") else panic("PROGRAM isn't set")
  port = settings.port("PORT") else panic("PORT isn't set")
  command = exec.any_program(program, ["--listen", "127.0.0.1:{port}"])
  :started(server) = exec.start(command, exec.Start { output: :pipe, error: :inherit })
    else panic("the server didn't start")
  if Exec.stream(server, :output)?.next() is none { panic("the server didn't start") }

  _ = tasks.all(() => play_full_caravans(port), () => play_alone(port))
  flood(port)
  part_in_haste(port)

  // On Windows, :term is a kill.
  stopped = exec.stop(server, :term, 10s)
  if stopped is not :exited(0) and Process.system() is not :windows {
    panic("the server didn't stop cleanly")
  }
}
