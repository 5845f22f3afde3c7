// Opening bags when the donkey balks, and the wait at a fork's later balks.
import tasks
import server/scenarios { wait, write_bytes_until }
import ./players {
  all_send, answer_prompt, four, receive, row_of, send, start_journey, with_server,
}

const too_soon = "! The donkey has balked again. Read the news, then vote.\n"

// With 6 salt each on the climb, the donkey balks at least three times.
fn reach_first_balk() {
  start_journey()
  for line in ["pack 6 salt", "declare truth"] { _ = all_send(four, line) }
  expect all_send(four, "vote climb").contains("THE DONKEY BALKS!")
}

// Ann lets her time run out at the first balk. Returns 100 ms after the second begins.
fn miss_first_balk() {
  reach_first_balk()
  _ = tasks.map(four[1..], name => send(name, "open di"))
  reply = write_bytes_until("ann", "", 12s, reply => reply.bytes().contains("BALKS"))
  expect reply.bytes().contains("Time is up for ann.")
}

test "soaked sponges make the donkey balk, and a vote opens a liar's bag" with scenarios {
  with_server(() => {
    start_journey()
    _ = all_send(four, "pack 6 sponges")
    _ = all_send(four, "declare truth")
    expect all_send(four, "vote ford").contains("\nThe scale says 120 lb.\n")
    _ = all_send(four, "declare 1 wool")
    heard = all_send(four, "vote bridge")
    expect heard.contains("THE DONKEY BALKS! It carries 120 lb")
    expect heard.contains("  bob  declared 1 wool (soaked, 4 lb)\n")

    expect send("ann", "open eve") == "! No trader on this journey has that name.\n"
    opening = all_send(four, "open bob")
    expect opening.contains("bob's bag is opened: 6 sponges (soaked, 30 lb).\nbob LIED")
    expect opening.contains("THE DONKEY BALKS!")
    wait(2s)
    expect send("ann", "open bob") == "! That bag has already been opened at this fork.\n"
  })
}

test "leaving something out of a declaration is fined, as the rules warn" with scenarios {
  with_server(() => {
    start_journey()
    expect send("bob", "rules").contains("leaving something out is fined as a lie.\n")
    _ = all_send(four, "pack 5 salt 1 pot")
    _ = all_send(four, "declare 5 salt")
    _ = all_send(four, "vote bridge")
    expect all_send(four, "open bob").contains("bob LIED (declaring 5 salt), and pays 2 coins")
  })
}

test "the bag of a trader who has quit can be opened, and she's paid for the truth" with scenarios {
  with_server(() => {
    reach_first_balk()
    _ = send("di", "quit")
    heard = all_send(four[..3], "open di")
    expect heard.contains("\ndi's bag is opened: 6 salt (dry, 24 lb).\n")
    payers = heard.cut_text("\ndi told the truth, and takes 2 coins from each of ").1
    expect payers is some(list) and list.cut('.').0.split_text(", ").sorted() == four[..3]

    seen = send("ann", "look")
    expect row_of("di", seen) == "di 6 gone 6 salt"
    for name in four[..3] { expect row_of(name, seen) == "{name} -2 thinking 6 salt" }
  })
}

test "a repeated open doesn't count at the next balk" with scenarios {
  with_server(() => {
    reach_first_balk()
    for name in four[1..] {
      expect send(name, "open di").ends_with("to open di's bag.\n")
    }

    heard = send("ann", "open bob\nopen bob")
    expect heard.contains("\ndi's bag is opened") and heard.contains("THE DONKEY BALKS!")
    expect heard.ends_with("  You have 120 seconds.\n{too_soon}")
    for name in four[1..] { expect receive(name).ends_with("  You have 120 seconds.\n") }
    expect send("ann", "look").contains("\n  ann     0      thinking")

    wait(3s)
    expect send("ann", "open cy") == "You vote to open cy's bag.\n"
    for name in four[1..] { _ = send(name, "open bob") }
    third = send("ann", "open cy")
    expect third.contains("\nbob told the truth, and takes 2 coins from each of cy, di.\n")
      or third.contains("\nbob told the truth, and takes 2 coins from each of di, cy.\n")
    expect third.contains("THE DONKEY BALKS!") and third.ends_with(too_soon)
    expect send("ann", "look").contains("\n  ann     0      thinking")
  })
}

test "a late open doesn't count at the next balk" with scenarios {
  with_server(turn_seconds: 10, () => {
    miss_first_balk()
    wait(900ms)
    expect send("ann", "open bob\nopen di\nsay wait") == "{too_soon}{too_soon}ann says: wait\n"
    expect receive("bob").ends_with("  You have 10 seconds.\nann says: wait\n")
    wait(1800ms)
    expect send("ann", "open bob") == "You vote to open bob's bag.\n"
    expect send("ann", "open di") == "! That bag has already been opened at this fork.\n"
  })
}

test "in a short turn, an open is too soon only in the first half" with scenarios {
  with_server(turn_seconds: 2, () => {
    miss_first_balk()
    wait(400ms)
    expect send("ann", "open bob") == too_soon
    wait(900ms)
    expect send("ann", "open bob") == "You vote to open bob's bag.\n"
  })
}

test "among computer traders, a hasty open doesn't end the next turn" with scenarios {
  with_server(() => {
    var heard = send("ann", "join ann\nhire 3\nstart")
    for _ in 0..200 {
      if heard.contains("bag is opened") and heard.contains("BALKS") { break }
      heard = if heard.contains("=== The market") {
        send("ann", "start")
      } else {
        answer_prompt(heard, road: "climb")
      }
    }

    expect heard.cut_text("BALKS").1?.count(" has decided.\n") == 3
    expect answer_prompt(heard) == too_soon
    wait(3s)
    expect receive("ann") == ""
    expect answer_prompt(heard).contains("bag is opened")
  })
}
