// These tests run the real main on a simulated network and clock, so a wait takes no time and a
// race can be repeated.
import tasks
import server/scenarios { checkpoint, close, send_sigterm, write_bytes }

fn with_server(scenario: fn()) {
  scenarios.run(main, settings: ["--listen", "127.0.0.1:8090"], scenario)
}

// Sends text on the named connection, which stays open, and returns the lines that arrive.
fn exchange(connection: Str, text: Str) -> Text {
  write_bytes(connection, text, 200ms).bytes().utf8_lossy().replace("\r\n", "\n")
}

fn send(connection: Str, line: Str) -> Text { exchange(connection, "{line}\n") }

fn receive(connection: Str) -> Text { exchange(connection, "") }

// Each joins on a connection of the same name, and has read everything so far.
fn gather(names: [Str], caravan: Str = "well") {
  for name in names { _ = send(name, "join {name} {caravan}") }
  for name in names { _ = receive(name) }
}

test "a caravan hears its own members, and nobody else" with scenarios {
  with_server(() => {
    expect receive("ann").starts_with("Welcome to Salt and Sponges.")
    expect send("ann", "say hello") == "! Join a caravan first. Type: join NAME\n"
    expect send("ann", "join Ann") == "ann joins the caravan 'well'. Here: ann.\n"
    expect send("ann", "join bob") == "! You're already in a caravan.\n"
    gather(["bob"])
    gather(["cy"], "oasis")
    expect receive("ann") == "bob joins the caravan 'well'. Here: ann, bob.\n"

    expect send("bob", "say hello") == "bob says: hello\n"
    expect receive("ann") == "bob says: hello\n"
    expect receive("cy") == ""
  })
}

test "a name is free again once its owner quits or is cut off" with scenarios {
  with_server(() => {
    gather(["ann", "bob", "cy"])
    expect send("other", "join ann").ends_with("! Someone in that caravan has that name.\n")

    reply = write_bytes("ann", "quit\n", 1s)
    expect reply.bytes() == "Goodbye.\r\n"
    expect reply.is_closed()
    close("bob")
    expect receive("cy") == "ann has left.\nbob has left.\n"
    expect send("other", "join ann") == "ann joins the caravan 'well'. Here: cy, ann.\n"
  })
}

test "a typo or an overlong line doesn't cost a player their place" with scenarios {
  with_server(() => {
    gather(["ann"])
    expect send("ann", "dance").starts_with("! That isn't a command.")
    expect send("ann", "say {"a".repeat(497)}") == "! That line is over 500 bytes long.\n"
    expect send("ann", "say {"a".repeat(496)}") == "ann says: {"a".repeat(496)}\n"
  })
}

test "of nine who join at once, seven get a place" with scenarios {
  with_server(() => {
    replies = simulate(only: [], () => tasks.map_index(9, i => send("t{i}", "join t{i}")))
    expect replies.count(reply => reply.contains("! That caravan is full.")) == 2
    expect replies.count(reply => reply.contains("joins the caravan")) == 7
  })
}

test "a shutdown says goodbye, and doesn't wait for an idle player" with scenarios {
  with_server(() => {
    gather(["ann"])
    since = checkpoint()
    send_sigterm()
    expect receive("ann") == "The server is shutting down. Goodbye.\n"
    expect since.exit_codes() == [0]
  })
}
