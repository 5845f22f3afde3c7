// Hiring and dismissing computer traders, and travelling with them.
import tasks
import server/scenarios { close, wait, write_bytes_until }
import ./players { answer_prompt, gather, receive, send, text_of, with_server }

const ready = "> Once everyone is here, type: start\n"

fn is_refusal(reply: Str) -> Bool { reply.starts_with("! ") and reply.count("\n") == 1 }

// Returns as soon as something arrives.
fn await_news(connection: Str, limit: Duration) -> Text {
  first = write_bytes_until(connection, "", limit, reply => reply.bytes().ends_with("\n"))
  text_of(first) + receive(connection)
}

test "computer traders are named in turn, and count toward the four" with scenarios {
  with_server(() => {
    expect send("ann", "help").contains("\nhire [N] ")
    expect send("ann", "hire") == "! Join a caravan first. Type: join NAME\n"
    gather(["ann"])
    expect send("ann", "hire 2")
      == "ann hires bot1, bot2. Here: ann. Hired: bot1, bot2. Waiting for 1 more.\n"
    expect send("ann", "hire") == "ann hires bot3. Here: ann. Hired: bot1, bot2, bot3.\n{ready}"
    expect send("ann", "dismiss bot2")
      == "ann dismisses bot2. Here: ann. Hired: bot1, bot3. Waiting for 1 more.\n"
    expect send("ann", "start").starts_with("! A journey needs")
    _ = send("ann", "hire")
    expect send("ann", "look") == "Here: ann. Hired: bot1, bot3, bot2.\n{ready}"
  })
}

test "anyone may dismiss a computer trader but not a person, unheard elsewhere" with scenarios {
  with_server(() => {
    gather(["ann", "bob"], "oasis")
    expect send("other", "join ann dune").ends_with("'dune'. Here: ann. Waiting for 3 more.\n")
    _ = send("ann", "hire 2")
    _ = receive("bob")

    dismissal = "bob dismisses bot1. Here: ann, bob. Hired: bot2. Waiting for 1 more.\n"
    expect send("bob", "dismiss BOT1") == dismissal
    expect send("bob", "dismiss ann") == "! No computer trader in this caravan has that name.\n"
    expect send("bob", "hire 5") == "! A caravan holds at most 7 traders.\n"
    expect receive("ann") == dismissal
    expect receive("other") == ""
  })
}

test "the last one hired gives up its seat to a person, and refusals change nothing"
    with scenarios {
  with_server(() => {
    gather(["ann", "bot1"])
    for line in ["hire 6", "hire 0", "hire two", "dismiss bot1", "dismiss zed"] {
      expect is_refusal(send("ann", line))
    }

    expect send("bot1", "look") == "Here: ann, bot1. Waiting for 2 more.\n"

    five = "bot2, bot3, bot4, bot5, bot6"
    all_seven = "Here: ann, bot1. Hired: {five}.\n{ready}"
    expect send("ann", "hire 5") == "ann hires {five}. {all_seven}"
    expect receive("bot1") == "ann hires {five}. {all_seven}"
    expect send("cy", "join bot6").ends_with("\n! Someone in that caravan has that name.\n")
    expect send("ann", "look") == all_seven

    arrival = "cy joins the caravan 'well'. Here: ann, bot1, cy. Hired: bot2, bot3, bot4, bot5."
    for heard in [send("cy", "join cy"), receive("ann"), receive("bot1")] {
      expect heard == "bot6 gives up its seat.\n{arrival}\n{ready}"
    }

    // Nothing moves for the person named bot1.
    setting_out = send("ann", "start")
    expect setting_out.count("has decided") == 4 and not setting_out.contains("bot1 has decided")
    for line in ["hire", "dismiss bot2"] {
      expect send("ann", line) == "! The journey has already begun.\n"
    }

    expect send("di", "join di").contains("\n! That caravan is on the road.")
  })
}

test "however joining, hiring and dismissing overlap, seven people get a place" with scenarios {
  with_server(() => {
    gather(["ann"])
    _ = send("ann", "hire 6")
    replies = simulate(only: [], () => {
      tasks.map_index(8, i => send("t{i}", "join t{i}\ndismiss bot{i}\nhire"))
    })

    expect replies.count(reply => reply.contains("! That caravan is full.")) == 2
    _ = receive("ann")
    roll_call = send("ann", "look")
    expect roll_call.lines()[0].count(", t") == 6 and not roll_call.contains("Hired")
  })
}

test "computer traders move at once in seat order, and every turn waits for me" with scenarios {
  with_server(() => {
    gather(["ann"])
    _ = send("ann", "hire 3")
    for is_silent in [false, true] {
      var heard = send("ann", "start")
      round = heard.cut_text("Round the table: ").1 else panic("no journey began")
      bots = round.cut_text(" ===").0.split_text(", ").filter(name => name != "ann")
      expect bots.sorted() == ["bot1", "bot2", "bot3"]
      decisions = bots.map(name => "{name} has decided.\n").join("")
      expect heard.ends_with("2 wool 1 pot\n  You have 120 seconds.\n{decisions}")
      movers = bots.join(" ")

      while not heard.ends_with("> For another journey, type: start\n") {
        moves = heard.cut_text("  You have 120 seconds.\n").1 else panic("no turn began")
        expect moves.lines().map(line => line.cut(' ').0).join(" ") == movers
        wait(118s)
        expect receive("ann") == ""
        heard = if is_silent { await_news("ann", 3s) } else { answer_prompt(heard) }
        expect heard.starts_with("Time is up for ann.\n") == is_silent
      }
    }
  })
}

test "when the last person quits, the computer traders and their journey go too" with scenarios {
  with_server(() => {
    gather(["ann"])
    expect send("ann", "hire 3\nstart").contains("> Pack 6 items")
    expect send("ann", "hire") == "! The journey has already begun.\n"
    expect send("ann", "quit") == "Goodbye.\n"
    expect send("bob", "join bob").ends_with("'well'. Here: bob. Waiting for 3 more.\n")
    wait(3m)
    expect receive("bob") == ""
  })
}

test "each computer trader has its own luck, which is new for each journey" with scenarios {
  with_server(() => {
    var openings = Set<List<Text>>()
    for _ in 0..8 {
      heard = send("ann", "join ann\nhire 6\nstart\npack 6 wool")
      openings.add(
        heard.lines().filter_map(line => line.cut_text(" declares ").1.map(it => Text(it)))
      )
      close("ann")
    }

    // Seven seats with fixed luck could make only seven declarations.
    expect Set.of(openings.keys().flat_map(declared => declared)).size > 7
    expect openings.all(declared => Set.of(declared).size > 1)
  })
}

test "practice may take the default caravan, and a newcomer is told how to form another"
    with scenarios {
  with_server(() => {
    expect send("ann", "join ann\nhire 3\nstart").contains("> Pack 6 items")
    expect send("bob", "join bob")
      .ends_with("\n! That caravan is on the road. To form another, type: join NAME CARAVAN\n")
  })
}
