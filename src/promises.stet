// The terms in which the game's claims are made. They follow NOTES.md, and none of them is built.
part of game

// Balks

spec fn opened_are_light(traders: [Trader], donkey: Donkey, share: Int) -> Bool {
  traders.size == donkey.bags.size and every seat, trader in traders {
    if trader.is_opened { true_weight(donkey.bags[seat]) <= share }
  }
}

spec fn spares_the_opened(traders: [Trader], move: Move?) -> Bool {
  if move is some(:open(seat)) { seat < traders.size and not traders[seat].is_opened } else { true }
}

proof fn an_overload_has_an_unopened_bag(traders: [Trader], donkey: Donkey, share: Int) {
  require opened_are_light(traders, donkey, share), true_load(donkey) > share * traders.size
  claim traders.any(trader => not trader.is_opened)
}

// Turns

spec fn nobody_has_moved(traders: [Trader]) -> Bool {
  every trader in traders { trader.move is none }
}

// A turn's moves have been gathered up, to be carried out.
spec fn is_between_turns(game: Game, moves: [Move?]) -> Bool {
  moves.size == game.traders.size and nobody_has_moved(game.traders)
}

spec fn is_fair_move(game: Game, move: Move) -> Bool {
  match move {
    :pack(goods) =>
      game.phase is :packing and goods.salt + goods.sponges + goods.wool + goods.pots == 6
    :declare(_) => game.phase is :declaring
    :vote(_) => game.phase is :choosing
    :open(_) => game.phase is :balking(_) and spares_the_opened(game.traders, move)
  }
}

spec fn others_are_done(traders: [Trader], seat: Int) -> Bool {
  every other, trader in traders { other == seat or trader.has_left or trader.move is not none }
}

spec fn unopened_count(traders: [Trader]) -> Int { traders.count(trader => not trader.is_opened) }

spec fn turns_beyond_fork(game: Game) -> Int {
  (game.route.size - game.fork_index - 1) * (2 + game.traders.size)
}

// The most turns that the journey can still take, counting this one.
spec fn turns_left(game: Game) -> Int {
  claim if game.phase is :over { result == 0 } else { result > 0 }

  match game.phase {
    :packing => 3 + game.traders.size + turns_beyond_fork(game)
    :declaring => 2 + game.traders.size + turns_beyond_fork(game)
    :choosing => 1 + game.traders.size + turns_beyond_fork(game)
    :balking(_) => unopened_count(game.traders) + turns_beyond_fork(game)
    :over => 0
  }
}
