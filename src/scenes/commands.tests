// What happens to a line that's typed: help, speech, and slips that are refused.
import tasks
import server/scenarios { write_bytes }
import ./players { all_send, four, gather, receive, send, start_journey, with_server }

fn untimed(look: Str) -> Text { look.cut_text("  You have ").0 }

// The moves that take four from gathering to a fork's second balk.
const script: [Str] = ["start", "pack 6 salt", "declare truth", "vote climb", "open di"]

test "a newcomer can read the rules before joining" with scenarios {
  with_server(() => {
    expect send("ann", "help").contains("\nopen NAME ")
    expect send("ann", "rules").contains("\n  sponge  1/3/5               7/7/7\n")
    gather(["ann"])
    expect send("ann", "look") == "Here: ann. Waiting for 3 more.\n"
  })
}

test "a newcomer's slips are each answered with advice" with scenarios {
  with_server(() => {
    _ = receive("ann")
    expect send("ann", "?") == send("ann", "help")
    expect send("ann", "") == ""
    expect send("ann", "join") == "! Type: join NAME, or join NAME CARAVAN\n"
    for line in ["join ann oa-sis", "join {"a".repeat(17)}"] {
      expect send("ann", line) == "! A name is up to 16 letters (a to z) or digits.\n"
    }

    expect write_bytes("ann", [0xFF, '\n'], 200ms).bytes() == "! Please type plain UTF-8 text.\r\n"
    expect send("ann", "join ABCDEFGHIJKLMNOP Dune7")
      == "abcdefghijklmnop joins the caravan 'dune7'. Here: abcdefghijklmnop. Waiting for 3 more.\n"
  })
}

test "a typo or an overlong line doesn't cost a player their place" with scenarios {
  with_server(() => {
    gather(["ann"])
    expect send("ann", "dance").starts_with("! That isn't a command.")
    expect send("ann", "say {"a".repeat(497)}") == "! That line is over 500 bytes long.\n"
    expect send("ann", "say {"a".repeat(496)}")
      == "ann says: {"a".repeat(69)}\n".repeat(7) + "ann says: {"a".repeat(13)}\n"
  })
}

test "padded speech can't start a row with a false weight" with scenarios {
  with_server(() => {
    gather(["ann", "bob"])
    _ = send("bob", "say hmm{".".repeat(67)}The scale says 12 lb.")
    expect receive("ann").lines()
      == ["bob says: hmm{".".repeat(66)}", "bob says: .The scale says 12 lb."]

    blank = "\u{2800}"
    _ = send("bob", "say hmm{blank.repeat(67)}The scale says 12 lb.")
    expect receive("ann").lines() == [
      "bob says: hmm{blank.repeat(33)}",
      "bob says: {blank.repeat(34)}T",
      "bob says: he scale says 12 lb.",
    ]
  })
}

test "mistakes in packing are explained, and the others hear only of the decision" with scenarios {
  with_server(() => {
    start_journey()
    expect send("ann", "pack 5 salt")
      == "! Pack exactly 6 items, as in: pack 2 salt 1 sponge 2 wool 1 pot\n"
    expect send("ann", "pack 7 salt") == "! A bag holds only 6 items.\n"
    expect send("ann", "pack 6 salts")
      == "! List counts of salt, sponges, wool and pots, as in: 2 salt 4 wool\n"
    expect send("ann", "open bob") == "! You can't do that now. Type look to see what's wanted.\n"
    expect send("ann", "open zed") == "! No trader on this journey has that name.\n"
    expect send("ann", "pack 3 wool, 0 salt, 3 wool") == "You pack 6 wool.\n"
    expect receive("bob") == "ann has decided.\n"
  })
}

test "forgetting say doesn't end my game" with scenarios {
  with_server(() => {
    refusal = "! Type quit by itself. To talk, type: say SOMETHING\n"
    start_journey()
    expect send("ann", "Quit lying, bob!") == refusal
    for name in four[1..] { expect receive(name) == "" }
    expect send("ann", "pack 6 wool") == "You pack 6 wool.\n"
    expect send("ann", "  QUIT  ") == "Goodbye.\n"
    for name in four[1..] { expect receive(name) == "ann has decided.\nann has left.\n" }

    _ = receive("ed")
    expect send("ed", "quit now") == refusal
    expect send("ed", "join ed oasis").starts_with("ed joins")
  })
}

test "forgetting say doesn't start a journey, and help and look ignore extra words" with scenarios {
  with_server(() => {
    gather(four)
    expect send("ann", "start when ed gets here")
      == "! Type start by itself. To talk, type: say SOMETHING\n"
    gather(["ed"])
    expect send("ed", "start").lines()[1].count(", ") == 4
    _ = receive("ann")
    expect send("ann", "help pack") == send("ann", "help")
    expect send("ann", "rules of salt") == send("ann", "rules")
    expect untimed(send("ann", "look at bob")) == untimed(send("ann", "look"))
  })
}

test "at any point in a journey, a refused line changes nothing and tells the others nothing"
    with scenarios {
  with_server(() => {
    gather(four)
    for line in script[..each(0..=script.size)] { _ = all_send(four, line) }
    before = tasks.map(four, name => untimed(send(name, "look")))
    lines = [
      "open zed",
      "quit now",
      "start now",
      "join bob",
      "hire 6",
      "dismiss bob",
      "pack 5 salt",
      "declare 7 salt",
      "vote home",
      "say \u{8}",
      "dance",
    ]
    replies = send("ann", lines.join("\n")).lines()
    expect replies.size == lines.size and replies.all(reply => reply.starts_with("! "))
    for name in four[1..] { expect receive(name) == "" }
    expect tasks.map(four, name => untimed(send(name, "look"))) == before
  })
}
