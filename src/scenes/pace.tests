// The pace at which a player's own lines are taken, however many they paste.
import server/scenarios { checkpoint, close, send_sigterm, wait, write_bytes_until }
import ./players {
  Clutter, all_send, exchange, four, gather, receive, send, start_journey, with_server,
}

type LineSize = Int where 0 <= it <= 3000

test "a flood of talk is slowed down, and doesn't cut off a slow listener" with scenarios {
  with_server(() => {
    gather(["ann", "bob"])
    since = checkpoint()
    _ = exchange("ann", "say {"a".repeat(100)}\n".repeat(2000))
    wait(10s)
    heard = receive("bob")
    two_rows = "ann says: {"a".repeat(69)}\nann says: {"a".repeat(31)}\n"
    allowed = 60 + 5 * (checkpoint().at - since.at) / 1000
    expect allowed - 10 <= heard.count(two_rows) <= allowed
    expect send("bob", "say hush").contains("bob says: hush\n")
  })
}

test "a player whose lines are being slowed still hears the others" with scenarios {
  with_server(() => {
    gather(["ann", "bob"])
    _ = exchange("ann", "say me\n".repeat(200))
    _ = send("bob", "say hush")
    expect receive("ann").contains("bob says: hush\n")
  })
}

test "a player partway through an overlong line still hears the others" with scenarios {
  with_server(() => {
    gather(["ann", "bob"])
    _ = exchange("ann", "say {"a".repeat(600)}")
    _ = send("bob", "say hush")
    expect receive("ann") == "bob says: hush\n"
    expect send("ann", " quit") == "! That line is over 500 bytes long.\n"
  })
}

test "a turn doesn't wait for a player who hung up with lines still to be taken" with scenarios {
  with_server(() => {
    start_journey()
    _ = exchange("di", "\n".repeat(5000))
    close("di")
    expect receive("ann") == "di has left.\n"
    expect all_send(four[..3], "pack 6 wool").contains("=== Fork 1")
  })
}

test "whatever a player has pasted, news reaches them at once, and so does the end" (
  paste: [Clutter; 4],
  hangs_up: Bool,
) with scenarios {
  with_server(() => {
    gather(four)
    _ = exchange("di", paste.map(clutter => clutter.pasted()).join(""))
    _ = send("ann", "start")
    expect receive("di").contains("> Pack 6 items")

    if hangs_up {
      close("di")
      expect receive("ann").ends_with("di has left.\n")
    } else {
      send_sigterm()
      wait(200ms)
      expect receive("di").ends_with("The server is shutting down. Goodbye.\n")
    }
  })
}

test "one endless line is taken no faster than a flood of full ones" with scenarios {
  with_server(() => {
    gather(["ann"])
    expect send("ann", "a".repeat(110 * 500)) == ""
    wait(9s)
    expect receive("ann") == ""
    wait(1s)
    expect receive("ann") == "! That line is over 500 bytes long.\n"
  })
}

test "whatever their sizes, lines are taken at five a second, and 500 bytes at a time" (
  sizes: [LineSize; 4],
) with scenarios {
  with_server(() => {
    gather(["ann"])
    wait(1s)
    since = checkpoint()
    flood = sizes.map(size => "{" ".repeat(size)}\n").join("").repeat(16)
    reply = write_bytes_until("ann", flood + "quit\n", 2m, reply => reply.is_closed())
    expect reply.bytes().ends_with("Goodbye.\r\n")

    pieces = 16 * sizes.sum(size => max(size.ceil_div(500), 1)) + 1
    due = (pieces - 60) * 200
    expect due <= checkpoint().at - since.at < due + 200
  })
}
