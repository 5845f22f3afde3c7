// The terms in which the game's claims are made. They follow NOTES.md, and none of them is built.
part of game

// Balks

spec fn opened_are_light(traders: [Trader], donkey: Donkey, share: Int) -> Bool {
  traders.size == donkey.bags.size and every seat, trader in traders {
    if trader.is_opened { true_weight(donkey.bags[seat]) <= share }
  }
}

spec fn spares_the_opened(traders: [Trader], move: Move?) -> Bool {
  if move is some(:open(seat)) { seat < traders.size and not traders[seat].is_opened } else { true }
}

proof fn an_overload_has_an_unopened_bag(traders: [Trader], donkey: Donkey, share: Int) {
  require opened_are_light(traders, donkey, share), true_load(donkey) > share * traders.size
  claim traders.any(trader => not trader.is_opened)
}

// Turns

spec fn nobody_has_moved(traders: [Trader]) -> Bool {
  every trader in traders { trader.move is none }
}

// A turn's moves have been gathered up, to be carried out.
spec fn is_between_turns(game: Game, moves: [Move?]) -> Bool {
  moves.size == game.traders.size and nobody_has_moved(game.traders)
}

spec fn is_fair_move(game: Game, move: Move) -> Bool {
  match move {
    :pack(goods) =>
      game.phase is :packing and goods.salt + goods.sponges + goods.wool + goods.pots == 6
    :declare(_) => game.phase is :declaring
    :vote(_) => game.phase is :choosing
    :open(_) => game.phase is :balking(_) and spares_the_opened(game.traders, move)
  }
}

pub spec fn is_awaited(game: Game, seat: Seat) -> Bool {
  seat < game.traders.size and game.traders[seat].move is none and not game.traders[seat].has_left
}

spec fn others_are_done(traders: [Trader], seat: Int) -> Bool {
  every other, trader in traders { other == seat or trader.has_left or trader.move is not none }
}

spec fn has_same_company(was: [Trader], now: [Trader]) -> Bool {
  now.size == was.size and every seat, trader in was { now[seat].has_left == trader.has_left }
}

spec fn unopened_count(traders: [Trader]) -> Int { traders.count(trader => not trader.is_opened) }

spec fn turns_beyond_fork(game: Game) -> Int {
  (game.route.size - game.fork_index - 1) * (2 + game.traders.size)
}

// The most turns that the journey can still take, counting this one.
spec fn turns_left(game: Game) -> Int {
  claim if game.phase is :over { result == 0 } else { result > 0 }

  match game.phase {
    :packing => 3 + game.traders.size + turns_beyond_fork(game)
    :declaring => 2 + game.traders.size + turns_beyond_fork(game)
    :choosing => 1 + game.traders.size + turns_beyond_fork(game)
    :balking(_) => unopened_count(game.traders) + turns_beyond_fork(game)
    :over => 0
  }
}

// Votes, purses and cargo

spec fn driver_of(game: Game) -> Int { game.fork_index % game.traders.size }

spec fn places_after_driver(game: Game, seat: Int) -> Int {
  seat - driver_of(game) + if seat < driver_of(game) { game.traders.size } else { 0 }
}

// No unopened bag comes before this one, going round the table from the driver's.
spec fn is_next_to_open(game: Game, seat: Int) -> Bool {
  every other, trader in game.traders {
    trader.is_opened or places_after_driver(game, seat) <= places_after_driver(game, other)
  }
}

spec fn moves_in(game: Game) -> [Move?] { game.traders.map(trader => trader.move) }

spec fn road_votes(moves: [Move?]) -> [Road?] {
  moves.map(move => if move is some(:vote(road)) { road } else { none })
}

spec fn bag_votes(moves: [Move?]) -> [Seat?] {
  moves.map(move => if move is some(:open(seat)) { seat } else { none })
}

spec fn chosen_road(game: Game) -> Road {
  rightful_winner(game.traders.map(trader => trader.backed), driver_of(game)) else :ford
}

spec fn has_told_truth(game: Game, seat: Int) -> Bool {
  require 0 <= seat < game.traders.size

  game.traders[seat].declared == game.donkey.bags[seat].goods
}

pub spec fn is_true_declaration(game: Game, seat: Seat, move: Move) -> Bool {
  seat < game.traders.size and move == :declare(game.donkey.bags[seat].goods)
}

spec fn accuser_count(moves: [Move?], owner: Seat) -> Int {
  range_list(0, moves.size).count(other => other != owner and moves[other] == :open(owner))
}

// What a seat gains when the owner's bag is opened. Each other trader who voted for that pays the
// owner 2 coins if the declaration was true, and is otherwise paid 2.
spec fn fines(moves: [Move?], owner: Seat, was_true: Bool, seat: Int) -> Int {
  require 0 <= seat < moves.size

  stake = if was_true { 2 } else { -2 }
  if seat == owner {
    stake * accuser_count(moves, owner)
  } else if moves[seat] == :open(owner) {
    -stake
  } else {
    0
  }
}

spec fn toll_due(game: Game, road: Road, vote: Road?) -> Int {
  if road is :bridge and vote == :bridge { game.route[game.fork_index].toll } else { 0 }
}

spec fn has_crossed(was: Game, now: Game) -> Bool {
  now.fork_index > was.fork_index or now.phase is :over
}

spec fn pays_tolls(was: Game, road: Road, now: Game) -> Bool {
  now.traders.size == was.traders.size and every seat, trader in was.traders {
    now.traders[seat].public_coins == trader.public_coins - toll_due(was, road, trader.backed)
      and now.traders[seat].is_opened == trader.is_opened
  }
}

// The donkey crosses by this road and those who voted for a bridge pay for it. Or else it balks,
// and the votes and declarations stand.
spec fn faces_road(was: Game, road: Road, now: Game, seat: Int, vote: Road?, gain: Int) -> Bool {
  require 0 <= seat < was.traders.size, seat < now.traders.size

  (before, after) = (was.traders[seat], now.traders[seat])
  if has_crossed(was, now) {
    after.public_coins == before.public_coins + gain - toll_due(was, road, vote)
  } else {
    now.phase == :balking(road)
      and after.public_coins == before.public_coins + gain
      and after.backed == vote
      and after.declared == before.declared
  }
}

// A bag that isn't opened in this turn changes only if the donkey crosses, and as that road says.
spec fn is_carried(was: Game, road: Road, now: Game, seat: Int) -> Bool {
  require 0 <= seat < was.traders.size, seat < now.traders.size

  if now.traders[seat].is_opened and not was.traders[seat].is_opened { return true }
  (before, after) = (was.donkey.bags[seat], now.donkey.bags[seat])
  if has_crossed(was, now) { is_weathered(before, road, after) } else { after == before }
}

spec fn is_as_packed(spare: Bag, move: Move?, bag: Bag) -> Bool {
  bag.wetness is :dry and bag.goods == if move is some(:pack(goods)) { goods } else { spare.goods }
}

// No bag is newly marked as opened, except by the vote at a balk, or for want of any vote there.
spec fn opens_only_by_vote(was: Game, moves: [Move?], now: Game) -> Bool {
  moves.size == was.traders.size == now.traders.size and every seat, trader in was.traders {
    if now.traders[seat].is_opened and not trader.is_opened {
      was.phase is :balking(_)
        and (rightful_winner(bag_votes(moves), driver_of(was)) else seat) == seat
    }
  }
}

// What a crossing owes this seat: nothing for silence, the truth or an opened bag, and otherwise 2.
spec fn reward_due(game: Game, seat: Int, is_opened: Bool) -> Int {
  require 0 <= seat < game.traders.size

  if game.traders[seat].declared is none or has_told_truth(game, seat) or is_opened { 0 } else { 2 }
}

spec fn pays_rewards(was: Game, now: Game) -> Bool {
  now.traders.size == was.traders.size and every seat, trader in was.traders {
    now.traders[seat].rewards == trader.rewards + reward_due(was, seat, trader.is_opened)
  }
}

// Whether this bag has been opened at this fork, once the turn with these moves is over.
spec fn is_opened_after(was: Game, moves: [Move?], seat: Int) -> Bool {
  require 0 <= seat < was.traders.size == moves.size

  if was.phase is not :balking(_) { return false }
  was.traders[seat].is_opened or match rightful_winner(bag_votes(moves), driver_of(was)) {
    some(owner) => owner == seat
    none => is_next_to_open(was, seat)
  }
}

// Rewards are paid only in a turn in which the donkey crosses, and go by the declarations and bags
// as that turn found them.
spec fn rewards_only_bluffs(was: Game, moves: [Move?], now: Game) -> Bool {
  moves.size == was.traders.size == now.traders.size and every seat, trader in was.traders {
    if was.phase is :choosing | :balking(_) {
      is_opened = is_opened_after(was, moves, seat)
      due = if has_crossed(was, now) { reward_due(was, seat, is_opened) } else { 0 }
      now.traders[seat].is_opened == is_opened and now.traders[seat].rewards == trader.rewards + due
    } else {
      now.traders[seat].rewards == trader.rewards
    }
  }
}

// What a turn with these moves does to each trader and their bag.
spec fn is_outcome(was: Game, moves: [Move?], now: Game) -> Bool {
  if not rewards_only_bluffs(was, moves, now) { return false }
  opens_only_by_vote(was, moves, now) and every seat, trader in was.traders {
    match was.phase {
      :packing => now.traders[seat].public_coins == trader.public_coins
        and now.traders[seat].declared is none
        and is_as_packed(was.donkey.bags[seat], moves[seat], now.donkey.bags[seat])
      :declaring | :over => now.traders[seat].public_coins == trader.public_coins
        and now.traders[seat].declared == trader.declared
        and now.donkey == was.donkey
      :choosing => {
        road = rightful_winner(road_votes(moves), driver_of(was)) else :ford
        faces_road(was, road, now, seat, road_votes(moves)[seat], 0)
          and is_carried(was, road, now, seat)
      }
      :balking(road) => {
        gain = match rightful_winner(bag_votes(moves), driver_of(was)) {
          some(owner) if owner < moves.size => fines(moves, owner, has_told_truth(was, owner), seat)
          else => 0
        }

        faces_road(was, road, now, seat, trader.backed, gain) and is_carried(was, road, now, seat)
      }
    }
  }
}

// Either a turn has ended with the moves that were made, or at most someone has left.
spec fn is_settled(was: Game, now: Game) -> Bool {
  if now.turn != was.turn { return is_outcome(was, moves_in(was), now) }
  now.donkey == was.donkey
    and now.traders.size == was.traders.size
    and every seat, trader in was.traders {
      now.traders[seat] == Trader { ..trader, has_left: now.traders[seat].has_left }
    }
}

spec fn after_move(game: Game, seat: Int, move: Move) -> Game {
  require 0 <= seat < game.traders.size, is_fair_move(game, move)

  trader = game.traders[seat]
  declared = if move is :declare(goods) { goods } else { trader.declared }
  Game { ..game, traders: game.traders.with_item_at(seat, Trader { ..trader, move, declared }) }
}

// What players are told

// Any total weight in the event is the cargo plus its water. The limits and the road that are
// announced are the ones that the donkey goes by, and any balk or charge of lying is deserved. The
// market pays each seat for its own bag, and the winners are the richest of those who stayed.
spec fn is_accurate(game: Game, event: Event) -> Bool {
  match event {
    :weighed(pounds) => pounds == true_load(game.donkey)
    :fork_reached(number, fork, driver) => number == game.fork_index + 1
      and fork == game.route[game.fork_index]
      and driver == driver_of(game)
    :road_chosen(road, votes) =>
      road == chosen_road(game) and votes == game.traders.map(trader => trader.backed)
    :opened(Opening { suspect, bag, was_honest, .. }) =>
      was_honest == (suspect.declared is some(declared) and declared.goods == bag.goods)
    :balked(road, load, limit) => {
      game.phase == :balking(road)
        and load == true_load(game.donkey)
        and limit == game.route[game.fork_index].share(road) * game.traders.size
        and load > limit
    }
    :sold(sales, winners) => sales.size == game.traders.size and every seat, sale in sales {
      is_fair_sale(game, seat, sale) and winners.has(seat) == is_winner(game.traders, sales, seat)
    }
    else => true
  }
}

spec fn is_fair_sale(game: Game, seat: Int, sale: Sale) -> Bool {
  require 0 <= seat < game.traders.size

  (sale.seat, sale.bag) == (seat, game.donkey.bags[seat])
    and sale.purse == game.traders[seat].public_coins + game.traders[seat].rewards
    and sale.total == true_price(sale.bag) + sale.purse
}

spec fn is_winner(traders: [Trader], sales: [Sale], seat: Int) -> Bool {
  require 0 <= seat < sales.size == traders.size

  not traders[seat].has_left and every other, trader in traders {
    trader.has_left or sales[other].total <= sales[seat].total
  }
}

spec fn is_as_declared(game: Game, suspect: Suspect) -> Bool {
  suspect.seat < game.traders.size and match suspect.declared {
    some(bag) => game.traders[suspect.seat].declared == bag.goods
      and bag.wetness == game.donkey.bags[suspect.seat].wetness
    none => game.traders[suspect.seat].declared is none
  }
}

// Whether everyone may hear this. It has no `else`, so that each new kind of event is judged.
spec fn is_public(game: Game, event: Event) -> Bool {
  match event {
    :own_bag(_) | :noted(_) | :rewarded(_) | :standings(_) => false

    // These hold no goods and no votes.
    :asked_to_pack | :asked_to_declare | :asked_for_road | :moved(_) | :timed_out(_) => true
    :weighed(_) | :balked(_, _, _) | :fork_reached(_, _, _) | :crossed(_) => true

    // These hold only what was declared.
    :declared(seat, goods) | :redeclared(seat, goods) =>
      seat < game.traders.size and game.traders[seat].declared == goods
    :asked_for_bag(suspects, _) => not suspects.is_empty() and every suspect in suspects {
      is_as_declared(game, suspect) and not game.traders[suspect.seat].is_opened
    }

    // Votes come out once their turn is over, and a bag once it's opened or at the market.
    :road_chosen(_, _) | :bag_chosen(_) | :toll_paid(_, _) => nobody_has_moved(game.traders)
    :opened(Opening { suspect, bag, thrown, .. }) => {
      is_as_declared(game, suspect)
        and game.traders[suspect.seat].is_opened
        and was_cut_from(bag, game.donkey.bags[suspect.seat], thrown)
    }
    :sold(_, _) => game.phase is :over
  }
}

spec fn is_own(game: Game, seat: Seat, event: Event) -> Bool {
  seat < game.traders.size and match event {
    :own_bag(bag) => bag == game.donkey.bags[seat]
    :noted(move) => game.traders[seat].move == move
    :rewarded(_) => true  // `Game.cross` says who may hear this.

    // These hold only what was declared, and nobody else's rewards.
    :standings(standings) => standings.size == game.traders.size
      and every other, trader in game.traders {
        standings[other].declared == trader.declared
          and standings[other].known_coins
            == trader.public_coins + if other == seat { trader.rewards } else { 0 }
      }
    else => false
  }
}

// The two games differ at most in the others' goods, secret moves and rewards, with the same total
// weight.
spec fn differ_only_in_secrets(a: Game, b: Game, seat: Seat) -> Bool {
  (a.phase, a.fork_index, a.traders.size) == (b.phase, b.fork_index, b.traders.size)
    and a.route == b.route
    and (a.phase is :packing or true_load(a.donkey) == true_load(b.donkey))
    and seat < a.traders.size
    and a.traders[seat] == b.traders[seat]
    and a.donkey.bags[seat] == b.donkey.bags[seat]
    and every other, trader in a.traders {
      twin = b.traders[other]
      twin == Trader { ..trader, move: twin.move, rewards: twin.rewards }
        and (twin.move is none) == (trader.move is none)
        and b.donkey.bags[other].wetness == a.donkey.bags[other].wetness
    }
}

// Nothing in a look depends on the others' secrets, not even its order or its length.
pub proof fn a_look_gives_nothing_away(a: Game, b: Game, seat: Seat) {
  require differ_only_in_secrets(a, b, seat)
  claim a.view(seat) == b.view(seat)

  prove every other in 0..a.traders.size {
    a.traders[other].standing() == b.traders[other].standing()
  }

  prove a.traders.map(trader => trader.standing()) == b.traders.map(trader => trader.standing())
  prove every other in 0..a.traders.size { a.suspect(other) == b.suspect(other) }

  filter_same(
    range_list(0, a.traders.size),
    other => not a.traders[other].is_opened,
    other => not b.traders[other].is_opened,
  )
  prove seats_where(a.traders, trader => not trader.is_opened)
    == seats_where(b.traders, trader => not trader.is_opened)
  prove a.suspects() == b.suspects()
  prove if a.phase is :balking(road) { a.balk_report(road) == b.balk_report(road) }
}
