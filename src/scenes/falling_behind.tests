// Players who stop reading during others' floods: what they miss, and when they're cut off.
import server/scenarios { close, wait, write_bytes, write_bytes_until }
import ./players { Clutter, exchange, four, gather, receive, send, text_of, with_server }

const skipped = "Some talk was skipped, because you fell behind.\n"
const cut_off = "You fell too far behind. Goodbye.\n"

// This much of what a scene's client hasn't read counts as accepted by its machine.
const receive_buffer = 32 << 10

// A stranger keeps joining, saying as much as the pace allows at once, and quitting.
fn flood(caravan: Str, visits: Int) {
  visit = "join eve {caravan}\n" + "say {"x".repeat(490)}\n".repeat(58) + "quit\n"
  for _ in 0..visits {
    expect exchange("eve", visit).ends_with("\nGoodbye.\n")
    close("eve")
  }
}

// The blank lines delay the rest for 5 seconds, by when its sender has stopped reading.
fn type_for_later(connection: Str, lines: Str) { _ = send(connection, "\n".repeat(85) + lines) }

// Bob starts journeys in which no person moves, until he hears these. Returns all that he heard.
fn travel_until(departures: [Text]) -> Text {
  var heard = ""
  while heard.size < 40 << 10 {  // After a flood, 32 KB of news is enough to cut a player off.
    lines = if heard.contains(" has left.") { "hire\nstart\n" } else { "start\n" }
    reply = write_bytes_until("bob", lines, 2m, reply => {
      reply.bytes().ends_with("> For another journey, type: start\r\n")
    })

    expect reply.bytes().contains("=== The market")
    heard += text_of(reply)
    if departures.all(line => heard.contains(line)) { break }
  }

  heard
}

// The lines that are about the journey, for as long as nobody is told anything in private.
fn journey_news(heard: Str) -> List<Str> {
  from_start = heard.cut_text("=== cy calls for the donkey").1 else panic("no journey began")
  from_start.lines().filter(line => not line.contains(" says: ") and line != skipped.trim())
}

type Bursts = Int where 0 <= it <= 6

// Something that others do while a player isn't reading.
type Nuisance = speeches(Bursts) | silent_visits(Bursts) | pause(minutes: Bursts)

// What a stranger does, over and over, between joining and quitting.
type Babble = long_speech | tall_speech | hiring

fn Babble.lines(self) -> Text {
  match self {
    :long_speech => "say {"x".repeat(490)}\n".repeat(58)
    :tall_speech => "say {"x {"x".repeat(57)} ".repeat(8)}\n".repeat(58)
    :hiring => "hire 5\n" + "dismiss bot1\nhire\n".repeat(25) + "dismiss bot1\n"
  }
}

type Pages = Int where 0 <= it <= 12
type Hires = Int where 1 <= it <= 4

test "a stranger's flood doesn't cost a seat to a player who has stopped reading" with scenarios {
  with_server(() => {
    gather(["ann"], "oasis")
    flood("oasis", visits: 8)
    expect receive("ann").last_bytes(skipped.size) == skipped
    expect send("ann", "look") == "Here: ann. Waiting for 3 more.\n"

    gather(["bob"], "oasis")
    _ = send("bob", "say hello")
    expect receive("ann")
      == "bob joins the caravan 'oasis'. Here: ann, bob. Waiting for 2 more.\nbob says: hello\n"
  })
}

test "no flood or pause costs a player their seat or the news, and a reader hears it all" (
  nuisances: [Nuisance; 3],
  bursts_on_the_road: Bursts,
) with scenarios {
  with_server(() => {
    gather(four)  // From here on, bob keeps up and ann doesn't read.
    var heard = "", speeches = 0, visits = 0
    for nuisance in nuisances {
      match nuisance {
        :speeches(count) => for _ in 0..count {
          flood("well", visits: 1)
          heard += receive("bob")
          speeches += 58
          visits += 1
        }
        :silent_visits(count) => for _ in 0..count {
          _ = exchange("eve", "join eve\nquit\n")
          close("eve")
          visits += 1
        }
        :pause(minutes) => wait(1m * minutes)
      }
    }

    for name in ["cy", "di"] { _ = receive(name) }
    _ = send("cy", "start")
    for _ in 0..bursts_on_the_road {
      _ = exchange("cy", "say {"x".repeat(490)}\n".repeat(50))
      _ = send("di", "pack 6 wool")
      heard += receive("bob")
      speeches += 50
      wait(10s)
    }

    _ = send("di", "quit")
    heard += receive("bob")
    expect heard.lines().filter_map(line => line.cut_text(" says: ").1).join("")
      == "x".repeat(490 * speeches)
    expect heard.count("eve joins") == visits and heard.count("eve has left.") == visits
    expect heard.ends_with("di has left.\n") and not heard.contains(skipped)

    expect journey_news(receive("ann")) == journey_news(heard)
    expect send("ann", "say back") == "ann says: back\n"
  })
}

test "a flood doesn't shorten the hour for which a player may be away" with scenarios {
  with_server(() => {
    gather(["ann"], "oasis")
    flood("oasis", visits: 4)
    wait(59m)
    expect receive("ann").last_bytes(skipped.size) == skipped
    expect send("ann", "look") == "Here: ann. Waiting for 3 more.\n"
  })
}

test "a full socket holds a player's place for an hour, and no longer" with scenarios {
  with_server(() => {
    gather(["ann", "bob"], "oasis")
    flood("oasis", visits: 4)
    wait(59m)
    expect send("ann", "look").contains("Here: ann, bob. Waiting for 2 more.\n")
    wait(2m)
    expect receive("ann") == "bob has left.\n"
  })
}

test "talk stops at 32 KB waiting, even for a player with lines still to be taken" with scenarios {
  with_server(() => {
    gather(["ann"], "oasis")
    _ = exchange("ann", each("", "lo", "\n".repeat(200)))
    flood("oasis", visits: 8)

    // Another 28 KB is in transit. The last speech may begin just under the limit.
    in_outbox = write_bytes("ann", "", 200ms).bytes().size - receive_buffer - (28 << 10)
    expect 31 << 10 <= in_outbox < 33 << 10
  })
}

test "whatever the flood and whatever I've typed, at most 64 KB of talk waits ahead of the news" (
  babbles: [Babble; 6],
  typed: Clutter,
) with scenarios {
  with_server(() => {
    stranger = "e".repeat(16)
    gather(["ann"])
    _ = exchange("ann", typed.pasted())
    for babble in babbles {
      expect exchange("eve", "join {stranger}\n{babble.lines()}quit\n").ends_with("\nGoodbye.\n")
      close("eve")
    }

    expect send("bob", "join bob\nhire 2\nstart").contains("> Pack")
    (backlog, news) = write_bytes("ann", "", 200ms).bytes().utf8_lossy().cut_text("=== bob calls")
    expect news is some(text) and text.contains("> Pack")
    talk = backlog.lines().filter(line => line.starts_with(stranger) or line.starts_with("> Once"))
    expect talk.sum(line => line.size + 2) <= receive_buffer + (64 << 10)
  })
}

test "a player who quits while she's behind leaves at once" with scenarios {
  with_server(() => {
    gather(["ann"])
    type_for_later("ann", "quit")
    flood("well", visits: 4)
    gather(["bob"])
    wait(6s)
    expect receive("bob") == "ann has left.\n"
    expect receive("ann").ends_with("{skipped}Goodbye.\n")
  })
}

test "a player who is cut off leaves, and her name is free before she reads again" with scenarios {
  with_server(turn_seconds: 1, () => {
    gather(["ann"])
    flood("well", visits: 4)
    _ = send("bob", "join bob\nhire 5")
    rest = travel_until(["\nann has left.\n"]).cut_text("\nann has left.\n").1
    expect rest is some(news) and not news.contains("Time is up for ann")

    expect send("other", "join ann").contains("Here: bob, ann. Hired: ")
    expect receive("ann").ends_with(cut_off)
    close("ann")
    expect send("other", "look").starts_with("Here: bob, ann. Hired: ")
  })
}

// The rules that each asks for, and the size of the caravan, decide which line is one too many.
test "whoever is cut off, by whichever line, leaves in that turn and plays no further part" (
  pages: [Pages; 2],
  hired: Hires,
) with scenarios {
  with_server(turn_seconds: 1, () => {
    sleepers = ["ann", "cy"]
    gather(sleepers)
    for at, name in sleepers { type_for_later(name, "rules\n".repeat(pages[at])) }
    flood("well", visits: 4)
    wait(10s)
    _ = send("bob", "join bob\nhire {hired}")
    heard = travel_until(sleepers.map(name => "\n{name} has left.\n"))

    for name in sleepers {
      (before, after) = heard.cut_text("\n{name} has left.\n")
      for line in (after else panic("{name} never left")).lines() {
        if ["Time is up", "The winner", "Sharing", "=== bob"].any(it => line.starts_with(it)) {
          expect not line.contains(" {name}")
        }
      }

      // At most the time-out that cut them off has passed without their hearing of it.
      last_heard = receive(name)
      expect last_heard.ends_with(cut_off)
      expect before.count("Time is up") <= last_heard.count("Time is up") + 1
    }
  })
}
