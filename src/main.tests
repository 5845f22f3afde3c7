// These tests run the real main on a simulated network and clock, so a wait takes no time and a
// race can be repeated.
import tasks
import server/scenarios {
  CommandResult, Reply, checkpoint, close, run_command, send_sigterm, wait, write_bytes,
  write_bytes_until,
}

fn with_server(turn_seconds: Int? = none, scenario: fn()) {
  var flags: List<Text> = ["--listen", "127.0.0.1:8090"]
  if turn_seconds is some(seconds) { flags.append(["--turn-seconds", "{seconds}"]) }
  scenarios.run(main, settings: flags, scenario)
}

fn text_of(reply: Reply) -> Text { reply.bytes().utf8_lossy().replace("\r\n", "\n") }

// Sends text on the named connection, which stays open, and returns the lines that arrive.
fn exchange(connection: Str, text: Str) -> Text { text_of(write_bytes(connection, text, 200ms)) }

fn send(connection: Str, line: Str) -> Text { exchange(connection, "{line}\n") }

fn receive(connection: Str) -> Text { exchange(connection, "") }

// Each joins on a connection of the same name, and has read everything so far.
fn gather(names: [Str], caravan: Str = "well") {
  for name in names { _ = send(name, "join {name} {caravan}") }
  for name in names { _ = receive(name) }
}

test "a caravan hears its own members, and nobody else" with scenarios {
  with_server(() => {
    expect receive("ann").starts_with("Welcome to Salt and Sponges.")
    expect send("ann", "say hello") == "! Join a caravan first. Type: join NAME\n"
    expect send("ann", "join Ann")
      == "ann joins the caravan 'well'. Here: ann. Waiting for 3 more.\n"
    expect send("ann", "join bob") == "! You're already in a caravan.\n"
    gather(["bob"])
    gather(["cy"], "oasis")
    expect receive("ann") == "bob joins the caravan 'well'. Here: ann, bob. Waiting for 2 more.\n"

    expect send("bob", "say hello") == "bob says: hello\n"
    expect receive("ann") == "bob says: hello\n"
    expect receive("cy") == ""
  })
}

test "a name is free again once its owner quits or hangs up" with scenarios {
  with_server(() => {
    gather(["ann", "bob", "cy"])
    expect send("other", "join ann").ends_with("! Someone in that caravan has that name.\n")

    reply = write_bytes("ann", "quit\n", 1s)
    expect reply.bytes() == "Goodbye.\r\n"
    expect reply.is_closed()
    close("bob")
    expect receive("cy") == "ann has left.\nbob has left.\n"
    expect send("other", "join ann")
      == "ann joins the caravan 'well'. Here: cy, ann. Waiting for 2 more.\n"
    expect send("another", "join bob").ends_with("Here: cy, ann, bob. Waiting for 1 more.\n")
  })
}

test "a typo or an overlong line doesn't cost a player their place" with scenarios {
  with_server(() => {
    gather(["ann"])
    expect send("ann", "dance").starts_with("! That isn't a command.")
    expect send("ann", "say {"a".repeat(497)}") == "! That line is over 500 bytes long.\n"
    expect send("ann", "say {"a".repeat(496)}")
      == "ann says: {"a".repeat(69)}\n".repeat(7) + "ann says: {"a".repeat(13)}\n"
  })
}

test "of nine who join at once, seven get a place" with scenarios {
  with_server(() => {
    replies = simulate(only: [], () => tasks.map_index(9, i => send("t{i}", "join t{i}")))
    expect replies.count(reply => reply.contains("! That caravan is full.")) == 2
    expect replies.count(reply => reply.contains("joins the caravan")) == 7
  })
}

test "a shutdown says goodbye, and doesn't wait for an idle player" with scenarios {
  with_server(() => {
    gather(["ann"])
    since = checkpoint()
    send_sigterm()
    expect receive("ann") == "The server is shutting down. Goodbye.\n"
    expect since.exit_codes() == [0]
  })
}

const four: [Str] = ["ann", "bob", "cy", "di"]

// They all send the line at once. Returns all that the first of them then hears.
fn all_send(names: [Str], line: Str) -> Text {
  tasks.map(names, name => send(name, line))[0] + tasks.map(names, name => receive(name))[0]
}

fn start_journey() {
  gather(four)
  _ = send("ann", "start")
  for name in four { _ = receive(name) }
}

test "a journey needs four, and takes nobody on once it has begun" with scenarios {
  with_server(() => {
    gather(four[..3])
    expect send("ann", "start")
      == "! A journey needs at least 4 traders. To add a computer trader, type: hire\n"
    expect send("ann", "vote ford").starts_with("! The journey hasn't begun.")
    expect send("di", "join di").ends_with("> Once everyone is here, type: start\n")
    expect send("di", "start").contains("> Pack 6 items in secret")
    expect send("di", "start") == "! The journey has already begun.\n"
    expect send("eve", "join eve").contains("! That caravan is on the road.")
    expect send("eve", "join eve oasis").starts_with("eve joins")
  })
}

test "packing and votes are secret, and a true declaration looks like any other" with scenarios {
  with_server(() => {
    start_journey()
    expect send("bob", "pack 6 pots") == "You pack 6 pots.\n"
    expect receive("ann") == "bob has decided.\n"

    heard = all_send(["ann", "cy", "di"], "pack 1 salt 5 sponges")
    expect heard.contains("\nThe scale says 45 lb.\n")
    expect heard.contains("\nYour bag: 1 salt, 5 sponges (dry, 9 lb), worth 47 coins.\n")
    expect not heard.contains("6 pots")

    _ = send("bob", "declare truth")
    _ = send("cy", "declare 6 pots")
    expect receive("ann") == "bob declares 6 pots.\ncy declares 6 pots.\n"
    _ = all_send(["ann", "di"], "declare empty")
    _ = send("bob", "vote climb")
    expect receive("ann") == "bob has decided.\n"
  })
}

test "soaked sponges make the donkey balk, and a vote opens a liar's bag" with scenarios {
  with_server(() => {
    start_journey()
    _ = all_send(four, "pack 6 sponges")
    _ = all_send(four, "declare truth")
    expect all_send(four, "vote ford").contains("\nThe scale says 120 lb.\n")
    _ = all_send(four, "declare 1 wool")
    heard = all_send(four, "vote bridge")
    expect heard.contains("THE DONKEY BALKS! It carries 120 lb")
    expect heard.contains("  bob  declared 1 wool (soaked, 4 lb)\n")

    expect send("ann", "open eve") == "! No trader on this journey has that name.\n"
    opening = all_send(four, "open bob")
    expect opening.contains("bob's bag is opened: 6 sponges (soaked, 30 lb).\nbob LIED")
    expect opening.contains("THE DONKEY BALKS!")
    wait(2s)
    expect send("ann", "open bob") == "! That bag has already been opened at this fork.\n"
  })
}

test "leaving something out of a declaration is fined, as the rules warn" with scenarios {
  with_server(() => {
    start_journey()
    expect send("bob", "rules").contains("leaving something out is fined as a lie.\n")
    _ = all_send(four, "pack 5 salt 1 pot")
    _ = all_send(four, "declare 5 salt")
    _ = all_send(four, "vote bridge")
    expect all_send(four, "open bob").contains("bob LIED (declaring 5 salt), and pays 2 coins")
  })
}

test "declare truth names my own goods as they are now, at every fork" with scenarios {
  with_server(() => {
    start_journey()
    for extra, name in four { _ = send(name, "pack {extra} pots {6 - extra} sponges") }

    // The climbs break a pot each, and these loads are too light for any balk.
    for climbs in 0..4 {
      heard = all_send(four, "declare truth")
      for extra, name in four {
        pots = ["", ", 1 pot", ", 2 pots", ", 3 pots"][max(extra - climbs, 0)]
        expect heard.contains("{name} declares {6 - extra} sponges{pots}.\n")
      }

      _ = all_send(four, "vote climb")
    }
  })
}

test "three go on to market without the fourth, and can then start again" with scenarios {
  with_server(() => {
    start_journey()
    _ = all_send(four, "pack 6 sponges")
    close("di")
    var heard = ""
    for _ in 0..4 {
      _ = all_send(four[..3], "declare truth")
      heard = all_send(four[..3], "vote climb")
    }

    expect heard.count("42    0      42     6 sponges (dry, 6 lb)\n") == 4
    expect heard.ends_with("> For another journey, type: start\n")
    gather(["eve"])
    expect send("eve", "start").contains("> Pack 6 items")
  })
}

test "votes and a departure at the same moment cross the fork once" with scenarios {
  with_server(() => {
    start_journey()
    _ = all_send(four, "pack 6 sponges")
    _ = all_send(four, "declare truth")
    replies = simulate(only: [], () => {
      tasks.map(four, name => send(name, if name == "di" { "quit" } else { "vote ford" }))
    })

    for seat, name in four[..3] {
      heard = replies[seat] + receive(name)
      expect heard.count("The scale says 120 lb.") == 1
      expect heard.count("=== Fork") == 1
    }
  })
}

test "each turn gets its full time, which changing a move doesn't extend" with scenarios {
  with_server(() => {
    start_journey()
    wait(100s)
    expect all_send(four, "pack 6 wool").ends_with("  You have 120 seconds.\n")
    wait(110s)
    expect send("ann", "declare truth") == "ann declares 6 wool.\n"
    expect send("ann", "declare empty") == "ann declares an empty bag.\n"
    _ = all_send(["bob", "cy"], "declare truth")
    expect not receive("ann").contains("Time is up")
    wait(10s)
    expect receive("ann").starts_with("Time is up for di.\n> Vote for a road")
  })
}

test "a journey reaches the market even if nobody ever moves" with scenarios {
  with_server(() => {
    start_journey()
    wait(55m)  // This is enough for the 25 turns that four bags can take.
    expect receive("ann").count("=== The market ===") == 1
  })
}

test "a caravan that everyone leaves is forgotten, timer and all" with scenarios {
  with_server(() => {
    start_journey()
    for name in four { close(name) }
    wait(1s)
    expect send("eve", "join ann").ends_with("Here: ann. Waiting for 3 more.\n")
    wait(3m)
    expect receive("eve") == ""
  })
}

test "a newcomer can read the rules before joining" with scenarios {
  with_server(() => {
    expect send("ann", "help").contains("\nopen NAME ")
    expect send("ann", "rules").contains("\n  sponge  1/3/5               7/7/7\n")
    gather(["ann"])
    expect send("ann", "look") == "Here: ann. Waiting for 3 more.\n"
  })
}

test "look shows my own secrets, and only who else has decided" with scenarios {
  with_server(() => {
    start_journey()
    _ = send("bob", "pack 6 pots")
    packing = send("ann", "look")
    expect packing.count("thinking") == 3
    expect not packing.contains("6 pots") and not packing.contains("Your bag")

    _ = all_send(["ann", "cy", "di"], "pack 6 wool")
    _ = all_send(four, "declare 1 salt")
    _ = send("bob", "vote climb")
    _ = send("ann", "vote ford")
    wait(30s)
    seen = send("ann", "look")
    expect seen.contains("The scale says 54 lb.\nYour bag: 6 wool (dry, 12 lb), worth 48 coins.\n")
    expect seen.contains("  bob     0      decided   1 salt\n")
    expect seen.contains("You vote for the ford.\n> Vote for a road")
    expect seen.contains("  You have 8")
    expect not seen.contains("6 pots") and not seen.contains("for the climb")
  })
}

test "a flood of talk is slowed down, and doesn't cut off a slow listener" with scenarios {
  with_server(() => {
    gather(["ann", "bob"])
    since = checkpoint()
    _ = exchange("ann", "say {"a".repeat(100)}\n".repeat(2000))
    wait(10s)
    heard = receive("bob")
    two_rows = "ann says: {"a".repeat(69)}\nann says: {"a".repeat(31)}\n"
    allowed = 60 + 5 * (checkpoint().at - since.at) / 1000
    expect allowed - 10 <= heard.count(two_rows) <= allowed
    expect send("bob", "say hush").contains("bob says: hush\n")
  })
}

test "a player whose lines are being slowed still hears the others" with scenarios {
  with_server(() => {
    gather(["ann", "bob"])
    _ = exchange("ann", "say me\n".repeat(200))
    _ = send("bob", "say hush")
    expect receive("ann").contains("bob says: hush\n")
  })
}

test "a player partway through an overlong line still hears the others" with scenarios {
  with_server(() => {
    gather(["ann", "bob"])
    _ = exchange("ann", "say {"a".repeat(600)}")
    _ = send("bob", "say hush")
    expect receive("ann") == "bob says: hush\n"
    expect send("ann", " quit") == "! That line is over 500 bytes long.\n"
  })
}

test "a turn doesn't wait for a player who hung up with lines still to be taken" with scenarios {
  with_server(() => {
    start_journey()
    _ = exchange("di", "\n".repeat(5000))
    close("di")
    expect receive("ann") == "di has left.\n"
    expect all_send(four[..3], "pack 6 wool").contains("=== Fork 1")
  })
}

type Repeats = Int where 0 <= it <= 200

// Something that a player might paste, which isn't a move.
type Clutter = blanks(Repeats) | talk(Repeats) | typos(Repeats) | unfinished(Repeats)

fn Clutter.pasted(self) -> Text {
  match self {
    :blanks(count) => "\n".repeat(count)
    :talk(count) => "say me\r\n".repeat(count)
    :typos(count) => "dance\n".repeat(count)
    :unfinished(count) => "on and on ".repeat(count)
  }
}

test "whatever a player has pasted, news reaches them at once, and so does the end" (
  paste: [Clutter; 4],
  hangs_up: Bool,
) with scenarios {
  with_server(() => {
    gather(four)
    _ = exchange("di", paste.map(clutter => clutter.pasted()).join(""))
    _ = send("ann", "start")
    expect receive("di").contains("> Pack 6 items")

    if hangs_up {
      close("di")
      expect receive("ann").ends_with("di has left.\n")
    } else {
      send_sigterm()
      wait(200ms)
      expect receive("di").ends_with("The server is shutting down. Goodbye.\n")
    }
  })
}

test "one endless line is taken no faster than a flood of full ones" with scenarios {
  with_server(() => {
    gather(["ann"])
    expect send("ann", "a".repeat(110 * 500)) == ""
    wait(9s)
    expect receive("ann") == ""
    wait(1s)
    expect receive("ann") == "! That line is over 500 bytes long.\n"
  })
}

type LineSize = Int where 0 <= it <= 3000

test "whatever their sizes, lines are taken at five a second, and 500 bytes at a time" (
  sizes: [LineSize; 4],
) with scenarios {
  with_server(() => {
    gather(["ann"])
    wait(1s)
    since = checkpoint()
    flood = sizes.map(size => "{" ".repeat(size)}\n").join("").repeat(16)
    reply = write_bytes_until("ann", flood + "quit\n", 2m, reply => reply.is_closed())
    expect reply.bytes().ends_with("Goodbye.\r\n")

    pieces = 16 * sizes.sum(size => max(size.ceil_div(500), 1)) + 1
    due = (pieces - 60) * 200
    expect due <= checkpoint().at - since.at < due + 200
  })
}

test "a spare bag can't be learned from an earlier journey" with scenarios {
  with_server(() => {
    var bags = Set<Text>()
    for _ in 0..8 {
      start_journey()
      wait(121s)
      bags.add(receive("ann").cut_text("Your bag: ").1 else panic("no bag was shown"))
      for name in four { close(name) }
    }

    expect bags.size > 1
  })
}

test "--turn-seconds sets the length of a turn" with scenarios {
  seconds = each(5, 1200)
  with_server(turn_seconds: seconds, () => {
    gather(four)
    expect send("ann", "start").ends_with("  You have {seconds.with_commas()} seconds.\n")
    wait(Duration.from_seconds(seconds - 1))
    expect receive("ann") == ""
    wait(2s)
    expect receive("ann").starts_with("Time is up")
  })
}

test "an hour of silence costs a player their place, however much they hear" with scenarios {
  with_server(() => {
    gather(["ann", "bob"])
    wait(59m)
    expect send("bob", "say hello") == "bob says: hello\n"
    expect receive("ann") == "bob says: hello\n"
    wait(1m)
    expect receive("ann") == "You've been silent for too long. Goodbye.\n"
    expect receive("bob") == "ann has left.\n"
  })
}

test "padded speech can't start a row with a false weight" with scenarios {
  with_server(() => {
    gather(["ann", "bob"])
    _ = send("bob", "say hmm{".".repeat(67)}The scale says 12 lb.")
    expect receive("ann").lines()
      == ["bob says: hmm{".".repeat(66)}", "bob says: .The scale says 12 lb."]

    blank = "\u{2800}"
    _ = send("bob", "say hmm{blank.repeat(67)}The scale says 12 lb.")
    expect receive("ann").lines() == [
      "bob says: hmm{blank.repeat(33)}",
      "bob says: {blank.repeat(34)}T",
      "bob says: he scale says 12 lb.",
    ]
  })
}

const skipped = "Some talk was skipped, because you fell behind.\n"

// A stranger keeps joining, saying as much as the pace allows at once, and quitting.
fn flood(caravan: Str, visits: Int) {
  visit = "join eve {caravan}\n" + "say {"x".repeat(490)}\n".repeat(58) + "quit\n"
  for _ in 0..visits {
    expect exchange("eve", visit).ends_with("\nGoodbye.\n")
    close("eve")
  }
}

test "a stranger's flood doesn't cost a seat to a player who has stopped reading" with scenarios {
  with_server(() => {
    gather(["ann"], "oasis")
    flood("oasis", visits: 8)
    expect receive("ann").last_bytes(skipped.size) == skipped
    expect send("ann", "look") == "Here: ann. Waiting for 3 more.\n"

    gather(["bob"], "oasis")
    _ = send("bob", "say hello")
    expect receive("ann")
      == "bob joins the caravan 'oasis'. Here: ann, bob. Waiting for 2 more.\nbob says: hello\n"
  })
}

type Bursts = Int where 0 <= it <= 6

// Something that others do while a player isn't reading.
type Nuisance = speeches(Bursts) | silent_visits(Bursts) | pause(minutes: Bursts)

// The lines that are about the journey, for as long as nobody is told anything in private.
fn journey_news(heard: Str) -> List<Str> {
  from_start = heard.cut_text("=== cy calls for the donkey").1 else panic("no journey began")
  from_start.lines().filter(line => not line.contains(" says: ") and line != skipped.trim())
}

test "no flood or pause costs a player their seat or the news, and a reader hears it all" (
  nuisances: [Nuisance; 3],
  bursts_on_the_road: Bursts,
) with scenarios {
  with_server(() => {
    gather(four)  // From here on, bob keeps up and ann doesn't read.
    var heard = "", speeches = 0, visits = 0
    for nuisance in nuisances {
      match nuisance {
        :speeches(count) => for _ in 0..count {
          flood("well", visits: 1)
          heard += receive("bob")
          speeches += 58
          visits += 1
        }
        :silent_visits(count) => for _ in 0..count {
          _ = exchange("eve", "join eve\nquit\n")
          close("eve")
          visits += 1
        }
        :pause(minutes) => wait(1m * minutes)
      }
    }

    for name in ["cy", "di"] { _ = receive(name) }
    _ = send("cy", "start")
    for _ in 0..bursts_on_the_road {
      _ = exchange("cy", "say {"x".repeat(490)}\n".repeat(50))
      _ = send("di", "pack 6 wool")
      heard += receive("bob")
      speeches += 50
      wait(10s)
    }

    _ = send("di", "quit")
    heard += receive("bob")
    expect heard.lines().filter_map(line => line.cut_text(" says: ").1).join("")
      == "x".repeat(490 * speeches)
    expect heard.count("eve joins") == visits and heard.count("eve has left.") == visits
    expect heard.ends_with("di has left.\n") and not heard.contains(skipped)

    expect journey_news(receive("ann")) == journey_news(heard)
    expect send("ann", "say back") == "ann says: back\n"
  })
}

test "a flood doesn't shorten the hour for which a player may be away" with scenarios {
  with_server(() => {
    gather(["ann"], "oasis")
    flood("oasis", visits: 4)
    wait(59m)
    expect receive("ann").last_bytes(skipped.size) == skipped
    expect send("ann", "look") == "Here: ann. Waiting for 3 more.\n"
  })
}

test "a full socket holds a player's place for an hour, and no longer" with scenarios {
  with_server(() => {
    gather(["ann", "bob"], "oasis")
    flood("oasis", visits: 4)
    wait(59m)
    expect send("ann", "look").contains("Here: ann, bob. Waiting for 2 more.\n")
    wait(2m)
    expect receive("ann") == "bob has left.\n"
  })
}

test "talk stops at 32 KB waiting, even for a player with lines still to be taken" with scenarios {
  with_server(() => {
    gather(["ann"], "oasis")
    _ = exchange("ann", each("", "lo", "\n".repeat(200)))
    flood("oasis", visits: 8)

    // Another 28 KB is in transit. The last speech may begin just under the limit.
    in_outbox = write_bytes("ann", "", 200ms).bytes().size - receive_buffer - (28 << 10)
    expect 31 << 10 <= in_outbox < 33 << 10
  })
}

// This much of what a scene's client hasn't read counts as accepted by its machine.
const receive_buffer = 32 << 10

// What a stranger does, over and over, between joining and quitting.
type Babble = long_speech | tall_speech | hiring

fn Babble.lines(self) -> Text {
  match self {
    :long_speech => "say {"x".repeat(490)}\n".repeat(58)
    :tall_speech => "say {"x {"x".repeat(57)} ".repeat(8)}\n".repeat(58)
    :hiring => "hire 5\n" + "dismiss bot1\nhire\n".repeat(25) + "dismiss bot1\n"
  }
}

test "whatever the flood and whatever I've typed, at most 64 KB of talk waits ahead of the news" (
  babbles: [Babble; 6],
  typed: Clutter,
) with scenarios {
  with_server(() => {
    stranger = "e".repeat(16)
    gather(["ann"])
    _ = exchange("ann", typed.pasted())
    for babble in babbles {
      expect exchange("eve", "join {stranger}\n{babble.lines()}quit\n").ends_with("\nGoodbye.\n")
      close("eve")
    }

    expect send("bob", "join bob\nhire 2\nstart").contains("> Pack")
    (backlog, news) = write_bytes("ann", "", 200ms).bytes().utf8_lossy().cut_text("=== bob calls")
    expect news is some(text) and text.contains("> Pack")
    talk = backlog.lines().filter(line => line.starts_with(stranger) or line.starts_with("> Once"))
    expect talk.sum(line => line.size + 2) <= receive_buffer + (64 << 10)
  })
}

const ready = "> Once everyone is here, type: start\n"

test "computer traders are named in turn, and count toward the four" with scenarios {
  with_server(() => {
    expect send("ann", "help").contains("\nhire [N] ")
    expect send("ann", "hire") == "! Join a caravan first. Type: join NAME\n"
    gather(["ann"])
    expect send("ann", "hire 2")
      == "ann hires bot1, bot2. Here: ann. Hired: bot1, bot2. Waiting for 1 more.\n"
    expect send("ann", "hire") == "ann hires bot3. Here: ann. Hired: bot1, bot2, bot3.\n{ready}"
    expect send("ann", "dismiss bot2")
      == "ann dismisses bot2. Here: ann. Hired: bot1, bot3. Waiting for 1 more.\n"
    expect send("ann", "start").starts_with("! A journey needs")
    _ = send("ann", "hire")
    expect send("ann", "look") == "Here: ann. Hired: bot1, bot3, bot2.\n{ready}"
  })
}

fn is_refusal(reply: Str) -> Bool { reply.starts_with("! ") and reply.count("\n") == 1 }

test "the last one hired gives up its seat to a person, and refusals change nothing"
    with scenarios {
  with_server(() => {
    gather(["ann", "bot1"])
    for line in ["hire 6", "hire 0", "hire two", "dismiss bot1", "dismiss zed"] {
      expect is_refusal(send("ann", line))
    }

    expect send("bot1", "look") == "Here: ann, bot1. Waiting for 2 more.\n"

    five = "bot2, bot3, bot4, bot5, bot6"
    all_seven = "Here: ann, bot1. Hired: {five}.\n{ready}"
    expect send("ann", "hire 5") == "ann hires {five}. {all_seven}"
    expect receive("bot1") == "ann hires {five}. {all_seven}"
    expect send("cy", "join bot6").ends_with("\n! Someone in that caravan has that name.\n")
    expect send("ann", "look") == all_seven

    arrival = "cy joins the caravan 'well'. Here: ann, bot1, cy. Hired: bot2, bot3, bot4, bot5."
    for heard in [send("cy", "join cy"), receive("ann"), receive("bot1")] {
      expect heard == "bot6 gives up its seat.\n{arrival}\n{ready}"
    }

    // Nothing moves for the person named bot1.
    setting_out = send("ann", "start")
    expect setting_out.count("has decided") == 4 and not setting_out.contains("bot1 has decided")
    for line in ["hire", "dismiss bot2"] {
      expect send("ann", line) == "! The journey has already begun.\n"
    }

    expect send("di", "join di").contains("\n! That caravan is on the road.")
  })
}

test "however joining, hiring and dismissing overlap, seven people get a place" with scenarios {
  with_server(() => {
    gather(["ann"])
    _ = send("ann", "hire 6")
    replies = simulate(only: [], () => {
      tasks.map_index(8, i => send("t{i}", "join t{i}\ndismiss bot{i}\nhire"))
    })

    expect replies.count(reply => reply.contains("! That caravan is full.")) == 2
    _ = receive("ann")
    roll_call = send("ann", "look")
    expect roll_call.lines()[0].count(", t") == 6 and not roll_call.contains("Hired")
  })
}

// Returns as soon as something arrives.
fn await_news(connection: Str, limit: Duration) -> Text {
  first = write_bytes_until(connection, "", limit, reply => reply.bytes().ends_with("\n"))
  text_of(first) + receive(connection)
}

// Ann, who is the only person, makes the move that the last prompt asks for.
fn answer_prompt(heard: Str, road: Str = "ford") -> Text {
  lines = heard.lines()
  at = lines.find_last_where(line => line.starts_with("> ")) else panic("no prompt in {heard}")
  send("ann", match lines[at].words().list() {
    [_, "Pack", ..] => "pack 6 salt"
    [_, "Declare", ..] => "declare 6 wool"
    [_, "Vote", _, _, "bag", ..] => "open {lines[at - 1].trim().cut(' ').0}"
    else => "vote {road}"
  })
}

test "computer traders move at once in seat order, and every turn waits for me" with scenarios {
  with_server(() => {
    gather(["ann"])
    _ = send("ann", "hire 3")
    for is_silent in [false, true] {
      var heard = send("ann", "start")
      round = heard.cut_text("Round the table: ").1 else panic("no journey began")
      bots = round.cut_text(" ===").0.split_text(", ").filter(name => name != "ann")
      expect bots.sorted() == ["bot1", "bot2", "bot3"]
      decisions = bots.map(name => "{name} has decided.\n").join("")
      expect heard.ends_with("2 wool 1 pot\n  You have 120 seconds.\n{decisions}")
      movers = bots.join(" ")

      while not heard.ends_with("> For another journey, type: start\n") {
        moves = heard.cut_text("  You have 120 seconds.\n").1 else panic("no turn began")
        expect moves.lines().map(line => line.cut(' ').0).join(" ") == movers
        wait(118s)
        expect receive("ann") == ""
        heard = if is_silent { await_news("ann", 3s) } else { answer_prompt(heard) }
        expect heard.starts_with("Time is up for ann.\n") == is_silent
      }
    }
  })
}

test "when the last person quits, the computer traders and their journey go too" with scenarios {
  with_server(() => {
    gather(["ann"])
    expect send("ann", "hire 3\nstart").contains("> Pack 6 items")
    expect send("ann", "hire") == "! The journey has already begun.\n"
    expect send("ann", "quit") == "Goodbye.\n"
    expect send("bob", "join bob").ends_with("'well'. Here: bob. Waiting for 3 more.\n")
    wait(3m)
    expect receive("bob") == ""
  })
}

test "each computer trader has its own luck, which is new for each journey" with scenarios {
  with_server(() => {
    var openings = Set<List<Text>>()
    for _ in 0..8 {
      heard = send("ann", "join ann\nhire 6\nstart\npack 6 wool")
      openings.add(
        heard.lines().filter_map(line => line.cut_text(" declares ").1.map(it => Text(it)))
      )
      close("ann")
    }

    // Seven seats with fixed luck could make only seven declarations.
    expect Set.of(openings.keys().flat_map(declared => declared)).size > 7
    expect openings.all(declared => Set.of(declared).size > 1)
  })
}

test "practice may take the default caravan, and a newcomer is told how to form another"
    with scenarios {
  with_server(() => {
    expect send("ann", "join ann\nhire 3\nstart").contains("> Pack 6 items")
    expect send("bob", "join bob")
      .ends_with("\n! That caravan is on the road. To form another, type: join NAME CARAVAN\n")
  })
}

test "bluffers who vote at the same moment each earn what the rules promise, once" with scenarios {
  with_server(() => {
    start_journey()
    expect send("ann", "rules").contains("\nA lie earns you 2 coins as the donkey crosses")
    _ = all_send(four, "pack 6 sponges")
    _ = all_send(four, "declare 6 wool")
    replies = simulate(only: [], () => tasks.map(four, name => send(name, "vote climb")))
    for seat, name in four {
      heard = replies[seat] + receive(name)
      expect heard.count("Your bluff") == 1
      expect heard.contains("\nThe scale says 24 lb.\nYour bluff earns 2 coins.\n\n=== Fork 2")

      seen = send(name, "look")
      expect seen.contains("\n  {name.pad_end(6)}  2      thinking")
      expect seen.count("  0      thinking") == 3
    }
  })
}

test "forgetting say doesn't end my game" with scenarios {
  with_server(() => {
    refusal = "! Type quit by itself. To talk, type: say SOMETHING\n"
    start_journey()
    expect send("ann", "Quit lying, bob!") == refusal
    for name in four[1..] { expect receive(name) == "" }
    expect send("ann", "pack 6 wool") == "You pack 6 wool.\n"
    expect send("ann", "  QUIT  ") == "Goodbye.\n"
    for name in four[1..] { expect receive(name) == "ann has decided.\nann has left.\n" }

    _ = receive("ed")
    expect send("ed", "quit now") == refusal
    expect send("ed", "join ed oasis").starts_with("ed joins")
  })
}

fn untimed(look: Str) -> Text { look.cut_text("  You have ").0 }

test "forgetting say doesn't start a journey, and help and look ignore extra words" with scenarios {
  with_server(() => {
    gather(four)
    expect send("ann", "start when ed gets here")
      == "! Type start by itself. To talk, type: say SOMETHING\n"
    gather(["ed"])
    expect send("ed", "start").lines()[1].count(", ") == 4
    _ = receive("ann")
    expect send("ann", "help pack") == send("ann", "help")
    expect send("ann", "rules of salt") == send("ann", "rules")
    expect untimed(send("ann", "look at bob")) == untimed(send("ann", "look"))
  })
}

const too_soon = "! The donkey has balked again. Read the news, then vote.\n"

// With 6 salt each on the climb, the donkey balks at least three times.
fn reach_first_balk() {
  start_journey()
  for line in ["pack 6 salt", "declare truth"] { _ = all_send(four, line) }
  expect all_send(four, "vote climb").contains("THE DONKEY BALKS!")
}

test "a repeated open doesn't count at the next balk" with scenarios {
  with_server(() => {
    reach_first_balk()
    for name in four[1..] {
      expect send(name, "open di").ends_with("to open di's bag.\n")
    }

    heard = send("ann", "open bob\nopen bob")
    expect heard.contains("\ndi's bag is opened") and heard.contains("THE DONKEY BALKS!")
    expect heard.ends_with("  You have 120 seconds.\n{too_soon}")
    for name in four[1..] { expect receive(name).ends_with("  You have 120 seconds.\n") }
    expect send("ann", "look").contains("\n  ann     0      thinking")

    wait(3s)
    expect send("ann", "open cy") == "You vote to open cy's bag.\n"
    for name in four[1..] { _ = send(name, "open bob") }
    third = send("ann", "open cy")
    expect third.contains("\nbob told the truth, and takes 2 coins from each of cy, di.\n")
      or third.contains("\nbob told the truth, and takes 2 coins from each of di, cy.\n")
    expect third.contains("THE DONKEY BALKS!") and third.ends_with(too_soon)
    expect send("ann", "look").contains("\n  ann     0      thinking")
  })
}

// Ann lets her time run out at the first balk. Returns 100 ms after the second begins.
fn miss_first_balk() {
  reach_first_balk()
  _ = tasks.map(four[1..], name => send(name, "open di"))
  reply = write_bytes_until("ann", "", 12s, reply => reply.bytes().contains("BALKS"))
  expect reply.bytes().contains("Time is up for ann.")
}

test "a late open doesn't count at the next balk" with scenarios {
  with_server(turn_seconds: 10, () => {
    miss_first_balk()
    wait(900ms)
    expect send("ann", "open bob\nopen di\nsay wait") == "{too_soon}{too_soon}ann says: wait\n"
    expect receive("bob").ends_with("  You have 10 seconds.\nann says: wait\n")
    wait(1800ms)
    expect send("ann", "open bob") == "You vote to open bob's bag.\n"
    expect send("ann", "open di") == "! That bag has already been opened at this fork.\n"
  })
}

test "in a short turn, an open is too soon only in the first half" with scenarios {
  with_server(turn_seconds: 2, () => {
    miss_first_balk()
    wait(400ms)
    expect send("ann", "open bob") == too_soon
    wait(900ms)
    expect send("ann", "open bob") == "You vote to open bob's bag.\n"
  })
}

test "among computer traders, a hasty open doesn't end the next turn" with scenarios {
  with_server(() => {
    var heard = send("ann", "join ann\nhire 3\nstart")
    for _ in 0..200 {
      if heard.contains("bag is opened") and heard.contains("BALKS") { break }
      heard = if heard.contains("=== The market") {
        send("ann", "start")
      } else {
        answer_prompt(heard, road: "climb")
      }
    }

    expect heard.cut_text("BALKS").1?.count(" has decided.\n") == 3
    expect answer_prompt(heard) == too_soon
    wait(3s)
    expect receive("ann") == ""
    expect answer_prompt(heard).contains("bag is opened")
  })
}

const cut_off = "You fell too far behind. Goodbye.\n"

// Bob starts journeys in which no person moves, until he hears these. Returns all that he heard.
fn travel_until(departures: [Text]) -> Text {
  var heard = ""
  while heard.size < 40 << 10 {  // After a flood, 32 KB of news is enough to cut a player off.
    lines = if heard.contains(" has left.") { "hire\nstart\n" } else { "start\n" }
    reply = write_bytes_until("bob", lines, 2m, reply => {
      reply.bytes().ends_with("> For another journey, type: start\r\n")
    })

    expect reply.bytes().contains("=== The market")
    heard += text_of(reply)
    if departures.all(line => heard.contains(line)) { break }
  }

  heard
}

test "a player who is cut off leaves, and her name is free before she reads again" with scenarios {
  with_server(turn_seconds: 1, () => {
    gather(["ann"])
    flood("well", visits: 4)
    _ = send("bob", "join bob\nhire 5")
    rest = travel_until(["\nann has left.\n"]).cut_text("\nann has left.\n").1
    expect rest is some(news) and not news.contains("Time is up for ann")

    expect send("other", "join ann").contains("Here: bob, ann. Hired: ")
    expect receive("ann").ends_with(cut_off)
    close("ann")
    expect send("other", "look").starts_with("Here: bob, ann. Hired: ")
  })
}

// The blank lines hold back the rest for 5 seconds, by when its sender has stopped reading.
fn type_for_later(connection: Str, lines: Str) { _ = send(connection, "\n".repeat(85) + lines) }

test "a player who quits while she's behind leaves at once" with scenarios {
  with_server(() => {
    gather(["ann"])
    type_for_later("ann", "quit")
    flood("well", visits: 4)
    gather(["bob"])
    wait(6s)
    expect receive("bob") == "ann has left.\n"
    expect receive("ann").ends_with("{skipped}Goodbye.\n")
  })
}

type Pages = Int where 0 <= it <= 12
type Hires = Int where 1 <= it <= 4

// The rules that each asks for, and the size of the caravan, decide which line is one too many.
test "whoever is cut off, by whichever line, leaves in that turn and plays no further part" (
  pages: [Pages; 2],
  hired: Hires,
) with scenarios {
  with_server(turn_seconds: 1, () => {
    sleepers = ["ann", "cy"]
    gather(sleepers)
    for at, name in sleepers { type_for_later(name, "rules\n".repeat(pages[at])) }
    flood("well", visits: 4)
    wait(10s)
    _ = send("bob", "join bob\nhire {hired}")
    heard = travel_until(sleepers.map(name => "\n{name} has left.\n"))

    for name in sleepers {
      (before, after) = heard.cut_text("\n{name} has left.\n")
      for line in (after else panic("{name} never left")).lines() {
        if ["Time is up", "The winner", "Sharing", "=== bob"].any(it => line.starts_with(it)) {
          expect not line.contains(" {name}")
        }
      }

      // At most the time-out that cut them off has passed without their hearing of it.
      last_heard = receive(name)
      expect last_heard.ends_with(cut_off)
      expect before.count("Time is up") <= last_heard.count("Time is up") + 1
    }
  })
}

// The moves that take four from gathering to a fork's second balk.
const script: [Str] = ["start", "pack 6 salt", "declare truth", "vote climb", "open di"]

test "at any point in a journey, a refused line changes nothing and tells the others nothing"
    with scenarios {
  with_server(() => {
    gather(four)
    for line in script[..each(0..=script.size)] { _ = all_send(four, line) }
    before = tasks.map(four, name => untimed(send(name, "look")))
    lines = [
      "open zed",
      "quit now",
      "start now",
      "join bob",
      "hire 6",
      "dismiss bob",
      "pack 5 salt",
      "declare 7 salt",
      "vote home",
      "say \u{8}",
      "dance",
    ]
    replies = send("ann", lines.join("\n")).lines()
    expect replies.size == lines.size and replies.all(reply => reply.starts_with("! "))
    for name in four[1..] { expect receive(name) == "" }
    expect tasks.map(four, name => untimed(send(name, "look"))) == before
  })
}

test "a newcomer's slips are each answered with advice" with scenarios {
  with_server(() => {
    _ = receive("ann")
    expect send("ann", "?") == send("ann", "help")
    expect send("ann", "") == ""
    expect send("ann", "join") == "! Type: join NAME, or join NAME CARAVAN\n"
    for line in ["join ann oa-sis", "join {"a".repeat(17)}"] {
      expect send("ann", line) == "! A name is up to 16 letters (a to z) or digits.\n"
    }

    expect write_bytes("ann", [0xFF, '\n'], 200ms).bytes() == "! Please type plain UTF-8 text.\r\n"
    expect send("ann", "join ABCDEFGHIJKLMNOP Dune7")
      == "abcdefghijklmnop joins the caravan 'dune7'. Here: abcdefghijklmnop. Waiting for 3 more.\n"
  })
}

test "mistakes in packing are explained, and the others hear only of the decision" with scenarios {
  with_server(() => {
    start_journey()
    expect send("ann", "pack 5 salt")
      == "! Pack exactly 6 items, as in: pack 2 salt 1 sponge 2 wool 1 pot\n"
    expect send("ann", "pack 7 salt") == "! A bag holds only 6 items.\n"
    expect send("ann", "pack 6 salts")
      == "! List counts of salt, sponges, wool and pots, as in: 2 salt 4 wool\n"
    expect send("ann", "open bob") == "! You can't do that now. Type look to see what's wanted.\n"
    expect send("ann", "open zed") == "! No trader on this journey has that name.\n"
    expect send("ann", "pack 3 wool, 0 salt, 3 wool") == "You pack 6 wool.\n"
    expect receive("bob") == "ann has decided.\n"
  })
}

// That trader's first row in a table, with one space between its words.
fn row_of(name: Str, text: Str) -> Text {
  row = text.lines().first_where(line => line.starts_with("  {name} ")) else panic("no row: {text}")
  row.words().list().join(" ")
}

test "a declaration may name nothing or six of everything, and shows on look" with scenarios {
  with_server(() => {
    start_journey()
    _ = all_send(four, "pack 6 wool")
    everything = "6 salt, 6 sponges, 6 wool, 6 pots"
    expect send("ann", "declare 0 salt") == "ann declares an empty bag.\n"
    expect send("ann", "declare 6 pots 6 wool 6 sponges 6 salt") == "ann declares {everything}.\n"
    expect send("ann", "declare 4 salt 3 salt") == "! A bag holds only 6 items.\n"
    expect receive("bob") == "ann declares an empty bag.\nann declares {everything}.\n"

    expect send("ann", "look").contains("\nYou declare {everything}.\n> Declare")
    seen = send("bob", "look")
    expect row_of("ann", seen) == "ann 0 decided {everything}"
    expect not seen.contains("You declare")
  })
}

test "anyone may dismiss a computer trader but not a person, unheard elsewhere" with scenarios {
  with_server(() => {
    gather(["ann", "bob"], "oasis")
    expect send("other", "join ann dune").ends_with("'dune'. Here: ann. Waiting for 3 more.\n")
    _ = send("ann", "hire 2")
    _ = receive("bob")

    dismissal = "bob dismisses bot1. Here: ann, bob. Hired: bot2. Waiting for 1 more.\n"
    expect send("bob", "dismiss BOT1") == dismissal
    expect send("bob", "dismiss ann") == "! No computer trader in this caravan has that name.\n"
    expect send("bob", "hire 5") == "! A caravan holds at most 7 traders.\n"
    expect receive("ann") == dismissal
    expect receive("other") == ""
  })
}

test "the bag of a trader who has quit can be opened, and she's paid for the truth" with scenarios {
  with_server(() => {
    reach_first_balk()
    _ = send("di", "quit")
    heard = all_send(four[..3], "open di")
    expect heard.contains("\ndi's bag is opened: 6 salt (dry, 24 lb).\n")
    payers = heard.cut_text("\ndi told the truth, and takes 2 coins from each of ").1
    expect payers is some(list) and list.cut('.').0.split_text(", ").sorted() == four[..3]

    seen = send("ann", "look")
    expect row_of("di", seen) == "di 6 gone 6 salt"
    for name in four[..3] { expect row_of(name, seen) == "{name} -2 thinking 6 salt" }
  })
}

test "the last one left plays on without waiting, and wins though she's poorest" with scenarios {
  with_server(() => {
    start_journey()
    _ = send("ann", "pack 6 sponges")
    _ = all_send(four[1..], "pack 4 sponges 2 wool")
    for name in four[1..] { _ = send(name, "quit") }

    var heard = ""
    for _ in 0..4 {
      expect send("ann", "declare truth").contains("\n> Vote for a road")
      heard = send("ann", "vote climb")
      expect heard.contains("\nThe scale says 30 lb.\n")
    }

    for name in four[1..] { expect row_of(name, heard).starts_with("{name} 44 0 44 ") }
    expect row_of("ann", heard).starts_with("ann 42 0 42 ")
    expect heard.contains("\nThe winner: ann.\n")
    expect send("ann", "start")
      == "! A journey needs at least 4 traders. To add a computer trader, type: hire\n"
  })
}

test "a bad option exits with 2, and a port in use with 1, before listening" with scenarios {
  with_server(() => {
    for seconds in [0, 1201] {
      expect run_command("--listen 127.0.0.1:8091 --turn-seconds {seconds}")
        == CommandResult { exit_code: 2, stderr: "error: --turn-seconds must be 1 to 1200\n" }
    }

    for (arguments, exit_code) in [("", 2), ("--listen 127.0.0.1:8090", 1)] {
      ended = run_command(arguments)
      expect ended.exit_code == exit_code
      expect not (ended.stdout + ended.stderr).contains("listening on")
    }
  })
}
