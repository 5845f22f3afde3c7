// Joining and leaving a caravan, and setting out.
import tasks
import server/scenarios { close, wait, write_bytes }
import ./players { four, gather, receive, send, start_journey, with_server }

test "a caravan hears its own members, and nobody else" with scenarios {
  with_server(() => {
    expect receive("ann").starts_with("Welcome to Salt and Sponges.")
    expect send("ann", "say hello") == "! Join a caravan first. Type: join NAME\n"
    expect send("ann", "join Ann")
      == "ann joins the caravan 'well'. Here: ann. Waiting for 3 more.\n"
    expect send("ann", "join bob") == "! You're already in a caravan.\n"
    gather(["bob"])
    gather(["cy"], "oasis")
    expect receive("ann") == "bob joins the caravan 'well'. Here: ann, bob. Waiting for 2 more.\n"

    expect send("bob", "say hello") == "bob says: hello\n"
    expect receive("ann") == "bob says: hello\n"
    expect receive("cy") == ""
  })
}

test "a name is free again once its owner quits or hangs up" with scenarios {
  with_server(() => {
    gather(["ann", "bob", "cy"])
    expect send("other", "join ann").ends_with("! Someone in that caravan has that name.\n")

    reply = write_bytes("ann", "quit\n", 1s)
    expect reply.bytes() == "Goodbye.\r\n"
    expect reply.is_closed()
    close("bob")
    expect receive("cy") == "ann has left.\nbob has left.\n"
    expect send("other", "join ann")
      == "ann joins the caravan 'well'. Here: cy, ann. Waiting for 2 more.\n"
    expect send("another", "join bob").ends_with("Here: cy, ann, bob. Waiting for 1 more.\n")
  })
}

test "of nine who join at once, seven get a place" with scenarios {
  with_server(() => {
    replies = simulate(only: [], () => tasks.map_index(9, i => send("t{i}", "join t{i}")))
    expect replies.count(reply => reply.contains("! That caravan is full.")) == 2
    expect replies.count(reply => reply.contains("joins the caravan")) == 7
  })
}

test "a journey needs four, and takes nobody on once it has begun" with scenarios {
  with_server(() => {
    gather(four[..3])
    expect send("ann", "start")
      == "! A journey needs at least 4 traders. To add a computer trader, type: hire\n"
    expect send("ann", "vote ford").starts_with("! The journey hasn't begun.")
    expect send("di", "join di").ends_with("> Once everyone is here, type: start\n")
    expect send("di", "start").contains("> Pack 6 items in secret")
    expect send("di", "start") == "! The journey has already begun.\n"
    expect send("eve", "join eve").contains("! That caravan is on the road.")
    expect send("eve", "join eve oasis").starts_with("eve joins")
  })
}

test "a caravan that everyone leaves is forgotten, timer and all" with scenarios {
  with_server(() => {
    start_journey()
    for name in four { close(name) }
    wait(1s)
    expect send("eve", "join ann").ends_with("Here: ann. Waiting for 3 more.\n")
    wait(3m)
    expect receive("eve") == ""
  })
}

test "an hour of silence costs a player their place, however much they hear" with scenarios {
  with_server(() => {
    gather(["ann", "bob"])
    wait(59m)
    expect send("bob", "say hello") == "bob says: hello\n"
    expect receive("ann") == "bob says: hello\n"
    wait(1m)
    expect receive("ann") == "You've been silent for too long. Goodbye.\n"
    expect receive("bob") == "ann has left.\n"
  })
}
