// The terms in which the game's claims are made. They follow NOTES.md, and none of them is built.
part of game

// Balks

spec fn opened_are_light(traders: [Trader], donkey: Donkey, share: Int) -> Bool {
  traders.size == donkey.bags.size and every seat, trader in traders {
    if trader.is_opened { true_weight(donkey.bags[seat]) <= share }
  }
}

spec fn spares_the_opened(traders: [Trader], move: Move?) -> Bool {
  if move is some(:open(seat)) { seat < traders.size and not traders[seat].is_opened } else { true }
}

proof fn an_overload_has_an_unopened_bag(traders: [Trader], donkey: Donkey, share: Int) {
  require opened_are_light(traders, donkey, share), true_load(donkey) > share * traders.size
  claim traders.any(trader => not trader.is_opened)
}

// Turns

spec fn nobody_has_moved(traders: [Trader]) -> Bool {
  every trader in traders { trader.move is none }
}

// A turn's moves have been gathered up, to be carried out.
spec fn is_between_turns(game: Game, moves: [Move?]) -> Bool {
  moves.size == game.traders.size and nobody_has_moved(game.traders)
}
