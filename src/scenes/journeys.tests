// Packing, declaring and voting, the length of a turn, and the way to market.
import tasks
import server/scenarios { close, wait }
import ./players { all_send, four, gather, receive, row_of, send, start_journey, with_server }

test "packing and votes are secret, and a true declaration looks like any other" with scenarios {
  with_server(() => {
    start_journey()
    expect send("bob", "pack 6 pots") == "You pack 6 pots.\n"
    expect receive("ann") == "bob has decided.\n"

    heard = all_send(["ann", "cy", "di"], "pack 1 salt 5 sponges")
    expect heard.contains("\nThe scale says 45 lb.\n")
    expect heard.contains("\nYour bag: 1 salt, 5 sponges (dry, 9 lb), worth 47 coins.\n")
    expect not heard.contains("6 pots")

    _ = send("bob", "declare truth")
    _ = send("cy", "declare 6 pots")
    expect receive("ann") == "bob declares 6 pots.\ncy declares 6 pots.\n"
    _ = all_send(["ann", "di"], "declare empty")
    _ = send("bob", "vote climb")
    expect receive("ann") == "bob has decided.\n"
  })
}

test "declare truth names my own goods as they are now, at every fork" with scenarios {
  with_server(() => {
    start_journey()
    for extra, name in four { _ = send(name, "pack {extra} pots {6 - extra} sponges") }

    // The climbs break a pot each, and these loads are too light for any balk.
    for climbs in 0..4 {
      heard = all_send(four, "declare truth")
      for extra, name in four {
        pots = ["", ", 1 pot", ", 2 pots", ", 3 pots"][max(extra - climbs, 0)]
        expect heard.contains("{name} declares {6 - extra} sponges{pots}.\n")
      }

      _ = all_send(four, "vote climb")
    }
  })
}

test "a declaration may name nothing or six of everything, and shows on look" with scenarios {
  with_server(() => {
    start_journey()
    _ = all_send(four, "pack 6 wool")
    everything = "6 salt, 6 sponges, 6 wool, 6 pots"
    expect send("ann", "declare 0 salt") == "ann declares an empty bag.\n"
    expect send("ann", "declare 6 pots 6 wool 6 sponges 6 salt") == "ann declares {everything}.\n"
    expect send("ann", "declare 4 salt 3 salt") == "! A bag holds only 6 items.\n"
    expect receive("bob") == "ann declares an empty bag.\nann declares {everything}.\n"

    expect send("ann", "look").contains("\nYou declare {everything}.\n> Declare")
    seen = send("bob", "look")
    expect row_of("ann", seen) == "ann 0 decided {everything}"
    expect not seen.contains("You declare")
  })
}

test "look shows my own secrets, and only who else has decided" with scenarios {
  with_server(() => {
    start_journey()
    _ = send("bob", "pack 6 pots")
    packing = send("ann", "look")
    expect packing.count("thinking") == 3
    expect not packing.contains("6 pots") and not packing.contains("Your bag")

    _ = all_send(["ann", "cy", "di"], "pack 6 wool")
    _ = all_send(four, "declare 1 salt")
    _ = send("bob", "vote climb")
    _ = send("ann", "vote ford")
    wait(30s)
    seen = send("ann", "look")
    expect seen.contains("The scale says 54 lb.\nYour bag: 6 wool (dry, 12 lb), worth 48 coins.\n")
    expect seen.contains("  bob     0      decided   1 salt\n")
    expect seen.contains("You vote for the ford.\n> Vote for a road")
    expect seen.contains("  You have 8")
    expect not seen.contains("6 pots") and not seen.contains("for the climb")
  })
}

test "a spare bag can't be learned from an earlier journey" with scenarios {
  with_server(() => {
    var bags = Set<Text>()
    for _ in 0..8 {
      start_journey()
      wait(121s)
      bags.add(receive("ann").cut_text("Your bag: ").1 else panic("no bag was shown"))
      for name in four { close(name) }
    }

    expect bags.size > 1
  })
}

test "bluffers who vote at the same moment each earn what the rules promise, once" with scenarios {
  with_server(() => {
    start_journey()
    expect send("ann", "rules").contains("\nA lie earns you 2 coins as the donkey crosses")
    _ = all_send(four, "pack 6 sponges")
    _ = all_send(four, "declare 6 wool")
    replies = simulate(only: [], () => tasks.map(four, name => send(name, "vote climb")))
    for seat, name in four {
      heard = replies[seat] + receive(name)
      expect heard.count("Your bluff") == 1
      expect heard.contains("\nThe scale says 24 lb.\nYour bluff earns 2 coins.\n\n=== Fork 2")

      seen = send(name, "look")
      expect seen.contains("\n  {name.pad_end(6)}  2      thinking")
      expect seen.count("  0      thinking") == 3
    }
  })
}

test "votes and a departure at the same moment cross the fork once" with scenarios {
  with_server(() => {
    start_journey()
    _ = all_send(four, "pack 6 sponges")
    _ = all_send(four, "declare truth")
    replies = simulate(only: [], () => {
      tasks.map(four, name => send(name, if name == "di" { "quit" } else { "vote ford" }))
    })

    for seat, name in four[..3] {
      heard = replies[seat] + receive(name)
      expect heard.count("The scale says 120 lb.") == 1
      expect heard.count("=== Fork") == 1
    }
  })
}

test "three go on to market without the fourth, and can then start again" with scenarios {
  with_server(() => {
    start_journey()
    _ = all_send(four, "pack 6 sponges")
    close("di")
    var heard = ""
    for _ in 0..4 {
      _ = all_send(four[..3], "declare truth")
      heard = all_send(four[..3], "vote climb")
    }

    expect heard.count("42    0      42     6 sponges (dry, 6 lb)\n") == 4
    expect heard.ends_with("> For another journey, type: start\n")
    gather(["eve"])
    expect send("eve", "start").contains("> Pack 6 items")
  })
}

test "the last one left plays on without waiting, and wins though she's poorest" with scenarios {
  with_server(() => {
    start_journey()
    _ = send("ann", "pack 6 sponges")
    _ = all_send(four[1..], "pack 4 sponges 2 wool")
    for name in four[1..] { _ = send(name, "quit") }

    var heard = ""
    for _ in 0..4 {
      expect send("ann", "declare truth").contains("\n> Vote for a road")
      heard = send("ann", "vote climb")
      expect heard.contains("\nThe scale says 30 lb.\n")
    }

    for name in four[1..] { expect row_of(name, heard).starts_with("{name} 44 0 44 ") }
    expect row_of("ann", heard).starts_with("ann 42 0 42 ")
    expect heard.contains("\nThe winner: ann.\n")
    expect send("ann", "start")
      == "! A journey needs at least 4 traders. To add a computer trader, type: hire\n"
  })
}

test "each turn gets its full time, which changing a move doesn't extend" with scenarios {
  with_server(() => {
    start_journey()
    wait(100s)
    expect all_send(four, "pack 6 wool").ends_with("  You have 120 seconds.\n")
    wait(110s)
    expect send("ann", "declare truth") == "ann declares 6 wool.\n"
    expect send("ann", "declare empty") == "ann declares an empty bag.\n"
    _ = all_send(["bob", "cy"], "declare truth")
    expect not receive("ann").contains("Time is up")
    wait(10s)
    expect receive("ann").starts_with("Time is up for di.\n> Vote for a road")
  })
}

test "a journey reaches the market even if nobody ever moves" with scenarios {
  with_server(() => {
    start_journey()
    wait(55m)  // This is enough for the 25 turns that four bags can take.
    expect receive("ann").count("=== The market ===") == 1
  })
}
