// The terms in which the game's claims are made. They follow NOTES.md, and none of them is built.
part of game

// Balks

spec fn opened_are_light(traders: [Trader], donkey: Donkey, share: Int) -> Bool {
  traders.size == donkey.bags.size and every seat, trader in traders {
    if trader.is_opened { true_weight(donkey.bags[seat]) <= share }
  }
}

spec fn spares_the_opened(traders: [Trader], move: Move?) -> Bool {
  if move is some(:open(seat)) { seat < traders.size and not traders[seat].is_opened } else { true }
}

proof fn an_overload_has_an_unopened_bag(traders: [Trader], donkey: Donkey, share: Int) {
  require opened_are_light(traders, donkey, share), true_load(donkey) > share * traders.size
  claim traders.any(trader => not trader.is_opened)
}

// Turns

spec fn nobody_has_moved(traders: [Trader]) -> Bool {
  every trader in traders { trader.move is none }
}

// A turn's moves have been gathered up, to be carried out.
spec fn is_between_turns(game: Game, moves: [Move?]) -> Bool {
  moves.size == game.traders.size and nobody_has_moved(game.traders)
}

spec fn is_fair_move(game: Game, move: Move) -> Bool {
  match move {
    :pack(goods) =>
      game.phase is :packing and goods.salt + goods.sponges + goods.wool + goods.pots == 6
    :declare(_) => game.phase is :declaring
    :vote(_) => game.phase is :choosing
    :open(_) => game.phase is :balking(_) and spares_the_opened(game.traders, move)
  }
}

spec fn others_are_done(traders: [Trader], seat: Int) -> Bool {
  every other, trader in traders { other == seat or trader.has_left or trader.move is not none }
}

spec fn unopened_count(traders: [Trader]) -> Int { traders.count(trader => not trader.is_opened) }

spec fn turns_beyond_fork(game: Game) -> Int {
  (game.route.size - game.fork_index - 1) * (2 + game.traders.size)
}

// The most turns that the journey can still take, counting this one.
spec fn turns_left(game: Game) -> Int {
  claim if game.phase is :over { result == 0 } else { result > 0 }

  match game.phase {
    :packing => 3 + game.traders.size + turns_beyond_fork(game)
    :declaring => 2 + game.traders.size + turns_beyond_fork(game)
    :choosing => 1 + game.traders.size + turns_beyond_fork(game)
    :balking(_) => unopened_count(game.traders) + turns_beyond_fork(game)
    :over => 0
  }
}

// Votes and purses

spec fn driver_of(game: Game) -> Int { game.fork_index % game.traders.size }

spec fn moves_in(game: Game) -> [Move?] { game.traders.map(trader => trader.move) }

spec fn road_votes(moves: [Move?]) -> [Road?] {
  moves.map(move => if move is some(:vote(road)) { road } else { none })
}

spec fn bag_votes(moves: [Move?]) -> [Seat?] {
  moves.map(move => if move is some(:open(seat)) { seat } else { none })
}

spec fn has_told_truth(game: Game, seat: Int) -> Bool {
  require 0 <= seat < game.traders.size

  game.traders[seat].declared == game.donkey.bags[seat].goods
}

spec fn accuser_count(moves: [Move?], owner: Seat) -> Int {
  range_list(0, moves.size).count(other => other != owner and moves[other] == :open(owner))
}

// What a seat gains when the owner's bag is opened. Each other trader who voted for that pays the
// owner 2 coins if the declaration was true, and is otherwise paid 2.
spec fn fines(moves: [Move?], owner: Seat, was_true: Bool, seat: Int) -> Int {
  require 0 <= seat < moves.size

  stake = if was_true { 2 } else { -2 }
  if seat == owner {
    stake * accuser_count(moves, owner)
  } else if moves[seat] == :open(owner) {
    -stake
  } else {
    0
  }
}

spec fn toll_due(game: Game, road: Road, vote: Road?) -> Int {
  if road is :bridge and vote == :bridge { game.route[game.fork_index].toll } else { 0 }
}

spec fn has_crossed(was: Game, now: Game) -> Bool {
  now.fork_index > was.fork_index or now.phase is :over
}

spec fn pays_tolls(was: Game, road: Road, now: Game) -> Bool {
  now.traders.size == was.traders.size and every seat, trader in was.traders {
    now.traders[seat].purse == trader.purse - toll_due(was, road, trader.backed)
  }
}

// The donkey crosses by this road and those who voted for a bridge pay for it. Or else it balks,
// and the votes and declarations stand.
spec fn faces_road(was: Game, road: Road, now: Game, seat: Int, vote: Road?, gain: Int) -> Bool {
  require 0 <= seat < was.traders.size, seat < now.traders.size

  (before, after) = (was.traders[seat], now.traders[seat])
  if has_crossed(was, now) {
    after.purse == before.purse + gain - toll_due(was, road, vote)
  } else {
    now.phase == :balking(road)
      and after.purse == before.purse + gain
      and after.backed == vote
      and after.declared == before.declared
  }
}

// What a turn with these moves does to each trader.
spec fn is_outcome(was: Game, moves: [Move?], now: Game) -> Bool {
  moves.size == was.traders.size == now.traders.size and every seat, trader in was.traders {
    match was.phase {
      :packing | :over => now.traders[seat].purse == trader.purse
      :declaring =>
        now.traders[seat].purse == trader.purse and now.traders[seat].declared == trader.declared
      :choosing => {
        road = rightful_winner(road_votes(moves), driver_of(was)) else :ford
        faces_road(was, road, now, seat, road_votes(moves)[seat], 0)
      }
      :balking(road) => {
        gain = match rightful_winner(bag_votes(moves), driver_of(was)) {
          some(owner) if owner < moves.size => fines(moves, owner, has_told_truth(was, owner), seat)
          else => 0
        }

        faces_road(was, road, now, seat, trader.backed, gain)
      }
    }
  }
}

// Either a turn has ended with the moves that were made, or at most someone has left.
spec fn is_settled(was: Game, now: Game) -> Bool {
  if now.turn != was.turn { return is_outcome(was, moves_in(was), now) }
  now.traders.size == was.traders.size and every seat, trader in was.traders {
    now.traders[seat] == Trader { ..trader, has_left: now.traders[seat].has_left }
  }
}

spec fn after_move(game: Game, seat: Int, move: Move) -> Game {
  require 0 <= seat < game.traders.size, is_fair_move(game, move)

  trader = game.traders[seat]
  declared = if move is :declare(goods) { goods } else { trader.declared }
  Game { ..game, traders: game.traders.with_item_at(seat, Trader { ..trader, move, declared }) }
}

// What players are told

// Any total weight in the event is the cargo plus its water, and any balk is deserved.
spec fn weighs_true(game: Game, event: Event) -> Bool {
  match event {
    :weighed(pounds) => pounds == true_load(game.donkey)
    :balked(road, load, limit) => {
      game.phase == :balking(road)
        and load == true_load(game.donkey)
        and limit == game.route[game.fork_index].share(road) * game.traders.size
        and load > limit
    }
    else => true
  }
}
