// One journey from the inn to the market. It's played in turns, in which everyone moves at once.
// Nothing here knows about names, words or time: a change only reports what happened, as News.
part promises

import ./bag { Bag, Goods, bag_size, true_price, true_weight, was_cut_from }
import ./ballot { rightful_winner }
import ./donkey {
  Donkey, Seat, carries_nothing_new, has_taken, is_overloaded, is_weathered, true_load,
}
import ./news { Audience, Event, Move, News, Opening, Sale, Standing, Suspect }
import ./road { Fork, Road }

pub const min_traders = 4
pub const max_traders = 7
pub const fine = 2    // coins, between an opened bag's owner and each who voted to open it
pub const reward = 2  // coins, from nobody, for a lie that isn't opened

pub type Phase = packing | declaring | choosing | balking(Road) | over

data Trader {
  has_left: Bool = false,
  public_coins: Int = 0,    // from tolls and fines, which can take this below zero
  rewards: Int = 0,         // These are secret until the market, as they'd show who has been lying.
  move: Move? = none,       // in this turn
  declared: Goods? = none,  // at this fork

  // These are set as each road is chosen.
  backed: Road? = none,
  is_opened: Bool = false,
}

fn Trader.is_awaited(self) -> Bool { @move is none and not @has_left }

// All of a trader's coins. It's wide enough that the sum can't crash a look or the market.
fn Trader.purse(self) -> i128 { i128(@public_coins) + @rewards }

fn Trader.standing(self) -> Standing {
  Standing {
    known_coins: @public_coins,
    declared: @declared,
    is_awaited: @is_awaited(),
    has_left: @has_left,
  }
}

pub type Game {
  traders: List<Trader>,
  donkey: Donkey,
  route: List<Fork>,
  fork_index: Size = 0,
  pub readonly phase: Phase = :packing,
  pub readonly turn: Int = 0,  // how many have ended
}
  claim @fork_index < @route.size and @traders.size == @donkey.bags.size
  claim min_traders <= @traders.size <= max_traders

  // The donkey balks only when it's over the limit for the road ahead.
  claim if @phase is :balking(road) { is_overloaded(@donkey, @route[@fork_index], road) }
  claim if @phase is :balking(road) { road == chosen_road(self) }

  // During a balk the opened bags are light enough, so there's always an unopened one to vote for.
  // Only those have votes.
  claim if @phase is :balking(road) {
    opened_are_light(@traders, @donkey, @route[@fork_index].share(road))
      and @traders.any(trader => not trader.is_opened)
      and every trader in @traders { spares_the_opened(@traders, trader.move) }
  }

  // Once the bags are packed they stay packed, and nothing that they lose ever comes back.
  claim every method {
    if old @phase is not :packing {
      @phase is not :packing and carries_nothing_new(old @donkey, @donkey)
    }
  }

  // The limits that have been posted never change.
  claim every method { @route == old @route }

  // Every turn brings the market closer, however anyone moves.
  claim every pub method {
    if old @phase is not :over { @turn + turns_left(self) <= old @turn + turns_left(old self) }
  }

  // A purse changes only by its owner's tolls, fines and bluffs, and a packed bag only by the road
  // or by being opened. `play` claims this too, after its move.
  claim every pub method except [play] { is_settled(old self, self) }

  // A reward is never taken back, or paid for out of another's.
  claim every method {
    every seat, was in old @traders { @traders[seat].rewards >= was.rewards }
  }

  // Nobody loses their chance to move or to win, except by leaving.
  claim every method except [leave] { has_same_company(old @traders, @traders) }

pub table Refusal | advice: Str {
  out_of_turn     | "You can't do that now. Type look to see what's wanted."
  wrong_size      | "Pack exactly 6 items, as in: pack 2 salt 1 sponge 2 wool 1 pot"
  already_opened  | "That bag has already been opened at this fork."
}

// A trader who doesn't pack carries their seat's bag from `spare_bags`.
pub fn Game.new(spare_bags: [Goods], take route: List<Fork>, edit news: News) -> Game {
  require min_traders <= spare_bags.size <= max_traders, not route.is_empty()

  // There's one turn to pack. At each fork there are two, and at most one for each bag.
  claim result.turn == 0 and turns_left(result) == 1 + route.size * (2 + spare_bags.size)
  claim every trader in result.traders { trader == Trader {} }

  traders = List.filled(spare_bags.size, Trader {})
  game = Game { traders, donkey: Donkey(spare_bags), route }
  game.announce(:asked_to_pack, edit news)
  game
}

// All news goes out through here. It has to be true at that moment, and no secret to its audience.
fn Game.tell(self, audience: Audience, take event: Event, edit news: News) {
  proved require is_accurate(self, event)
  proved require is_public(self, event) or (audience is :only(seat) and is_own(self, seat, event))

  news.add(audience, event)
}

fn Game.announce(self, take event: Event, edit news: News) {
  proved require is_accurate(self, event), is_public(self, event)

  @tell(:everyone, event, edit news)
}

fn Game.fork(self) -> Fork { @route[@fork_index] }

// The driver breaks ties, and the job passes round the table at each fork.
fn Game.driver(self) -> Seat { @fork_index % @traders.size }

fn Game.weighing(self) -> Event {
  claim result is :weighed(pounds) and pounds == true_load(@donkey)

  :weighed(@donkey.load())
}

fn seats_where<T>(by_seat: [T], test: fn(T) -> Bool) -> List<Seat> {
  claim result == range_list(0, by_seat.size).filter(seat => test(by_seat[seat]))
  claim every seat in result { seat < by_seat.size and test(by_seat[seat]) }
  claim every seat in 0..by_seat.size { result.has(seat) == test(by_seat[seat]) }
  claim result.size == by_seat.count(test)

  var seats = List<Seat>()
  for seat, item in by_seat {
    if test(item) { seats.push(seat) }
  }

  seats
}

fn Game.refusal(self, move: Move) -> Refusal? {
  match (@phase, move) {
    (:packing, :pack(goods)) => if goods.size() == bag_size { none } else { :wrong_size }
    (:declaring, :declare(_)) | (:choosing, :vote(_)) => none
    (:balking(_), :open(seat)) => if @traders[seat].is_opened { :already_opened } else { none }
    else => :out_of_turn
  }
}

// A trader may change their move until the turn ends, which it does once everyone has moved.
pub fn Game.play(edit self, seat: Seat, move: Move, edit news: News) {
  require seat < @traders.size, if move is :open(owner) { owner < @traders.size }
  claim never panics except [add_to_tally]
  claim succeeds == is_fair_move(old self, move)
  claim if fails { identical(self, old self) and identical(news, old news) }
  claim if succeeds { is_settled(after_move(old self, seat, move), self) }
  claim if succeeds {
    @turn == old @turn + Int(others_are_done(old @traders, seat))
  }

  if @refusal(move) is some(refusal) { fail refusal }

  @record(seat, move, edit news)
  if @awaited().is_empty() { @end_turn(edit news) }
}

fn Game.record(edit self, seat: Seat, move: Move, edit news: News) {
  proved require seat < @traders.size, is_fair_move(self, move)

  // A changed move tells the others nothing but what they may miss, and a first move is never that.
  claim before Game.tell(_, audience, event, _) {
    audience == :only(seat)
      or (event is :redeclared(_, _)) == ((old @traders)[seat].move is not none)
  }

  is_change = @traders[seat].move is not none
  @traders[seat].move = move
  if move is :declare(goods) {
    @traders[seat].declared = goods
    @announce(if is_change { :redeclared(seat, goods) } else { :declared(seat, goods) }, edit news)
  } else {
    @tell(:only(seat), :noted(move), edit news)
    if not is_change { @tell(:all_but(seat), :moved(seat), edit news) }
  }
}

// The bag stays on the donkey and a move that was made still counts, but nobody waits for more.
pub fn Game.leave(edit self, seat: Seat, edit news: News) {
  require seat < @traders.size
  claim never panics except [add_to_tally]
  claim @turn == old @turn + Int(others_are_done(old @traders, seat))
  claim every other, was in old @traders {
    @traders[other].has_left == (was.has_left or other == seat)
  }

  @traders[seat].has_left = true
  if @awaited().is_empty() { @end_turn(edit news) }
}

// Ends the turn without those who haven't moved.
pub fn Game.time_out(edit self, edit news: News) {
  claim @turn == old @turn + 1

  // A timer that crashed here would do so at every try, and the journey would never end.
  claim never panics except [add_to_tally]
  claim terminates

  @announce(:timed_out(@awaited()), edit news)
  @end_turn(edit news)
}

fn Game.awaited(self) -> List<Seat> { seats_where(@traders, trader => trader.is_awaited()) }

// Whether this turn is a balk, and not the first at this fork.
pub fn Game.has_balked_again(self) -> Bool {
  @phase is :balking(_) and @traders.any(trader => trader.is_opened)
}

pub fn Game.true_declaration(self, seat: Seat) -> Move {
  require seat < @traders.size

  :declare(@donkey.bags[seat].goods)
}

// Everything that this trader may know of the game as it stands.
pub fn Game.view(self, seat: Seat) -> List<Event> {
  require seat < @traders.size
  claim never panics
  claim every event in result { is_accurate(self, event) }
  claim every event in result { is_public(self, event) or is_own(self, seat, event) }
  claim @phase is :packing or result.any(event => event is :weighed(_))

  var events = List<Event>()
  if @phase is not :packing {
    events.push(:fork_reached(@fork_index + 1, @fork(), @driver()))
    events.push(@weighing())
    events.push(:own_bag(@donkey.bags[seat]))
  }

  var standings = @traders.map(trader => trader.standing())
  standings[seat].known_coins = @traders[seat].purse()
  events.push(:standings(standings))
  if @traders[seat].move is some(move) { events.push(:noted(move)) }
  match @phase {
    :packing => events.push(:asked_to_pack)
    :declaring => events.push(:asked_to_declare)
    :choosing => events.push(:asked_for_road)
    :balking(road) => events.append(@balk_report(road))
    :over => {}
  }

  events
}

fn Game.end_turn(edit self, edit news: News) {
  claim @turn == old @turn + 1
  claim if old @phase is not :over { turns_left(self) < turns_left(old self) }
  claim is_outcome(old self, moves_in(old self), self)

  moves = @traders.map(trader => trader.move)
  for edit trader in @traders { trader.move = none }
  match @phase {
    :packing => @set_out(moves, edit news)
    :declaring => {
      @phase = :choosing
      @announce(:asked_for_road, edit news)
    }
    :choosing => @choose_road(moves, edit news)
    :balking(road) => @choose_bag(road, moves, edit news)
    :over => {}
  }

  @turn = add_to_tally(@turn, 1)
}

fn Game.set_out(edit self, moves: [Move?], edit news: News) {
  proved require @phase is :packing, is_between_turns(self, moves)
  claim turns_left(self) < turns_left(old self)
  claim is_outcome(old self, moves, self)

  @donkey = Donkey(List.filled_by(@traders.size, seat => {
    if moves[seat] is some(:pack(goods)) { goods } else { @donkey.bags[seat].goods }
  }))

  @announce(@weighing(), edit news)
  @reach_fork(edit news)
}

fn Game.reach_fork(edit self, edit news: News) {
  @phase = :declaring
  for edit trader in @traders { trader.declared = none }

  @announce(:fork_reached(@fork_index + 1, @fork(), @driver()), edit news)
  for seat, bag in @donkey.bags { @tell(:only(seat), :own_bag(bag), edit news) }
  @announce(:asked_to_declare, edit news)
}

fn Game.choose_road(edit self, moves: [Move?], edit news: News) {
  proved require @phase is :choosing, is_between_turns(self, moves)
  claim turns_left(self) < turns_left(old self)
  claim is_outcome(old self, moves, self)

  votes = moves.map(move => if move is some(:vote(road)) { road } else { none })
  for seat, edit trader in @traders {
    trader.backed = votes[seat]
    trader.is_opened = false
  }

  road = ballot.winner(votes, @driver()) else :ford
  @announce(:road_chosen(road, votes), edit news)
  @try_road(road, edit news)
}

fn Game.try_road(edit self, road: Road, edit news: News) {
  proved require @phase is :choosing, nobody_has_moved(@traders), road == chosen_road(self)
  proved require opened_are_light(@traders, @donkey, @route[@fork_index].share(road))
  claim turns_left(self) <= unopened_count(old @traders) + turns_beyond_fork(old self)
  claim if has_crossed(old self, self) {
    pays_tolls(old self, road, self)
      and pays_rewards(old self, self)
      and has_taken(old @donkey, road, @donkey)
  } else {
    @phase == :balking(road) and @traders == old @traders and @donkey == old @donkey
  }

  if not @donkey.balks(@fork(), road) { return @cross(road, edit news) }

  // If every bag were within its share, the load would be within the limit.
  proof an_overload_has_an_unopened_bag(@traders, @donkey, @route[@fork_index].share(road))
  @phase = :balking(road)
  for event in @balk_report(road) { @announce(event, edit news) }
}

fn Game.balk_report(self, road: Road) -> List<Event> {
  proved require @phase == :balking(road)
  claim every event in result { is_accurate(self, event) and is_public(self, event) }

  [
    :balked(road, @donkey.load(), @fork().limit(road, @traders.size)),
    :asked_for_bag(@suspects(), @fork().share(road)),
  ]
}

fn Game.suspect(self, seat: Seat) -> Suspect {
  wetness = @donkey.bags[seat].wetness
  Suspect { seat, declared: @traders[seat].declared.map(goods => Bag(goods, wetness)) }
}

fn Game.suspects(self) -> List<Suspect> {
  claim result.size == unopened_count(@traders)
  claim every suspect in result {
    is_as_declared(self, suspect) and not @traders[suspect.seat].is_opened
  }

  seats_where(@traders, trader => not trader.is_opened).map(seat => @suspect(seat))
}

// If nobody votes, this is the bag that's opened: the driver's, or the next that hasn't been.
fn Game.first_unopened(self) -> Seat {
  proved require @phase is :balking(_)
  claim never panics
  claim result < @traders.size and not @traders[result].is_opened
  claim is_next_to_open(self, result)

  unopened = seats_where(@traders, trader => not trader.is_opened)
  unopened.first_where(seat => seat >= @driver()) else unopened[0]
}

fn Game.choose_bag(edit self, road: Road, moves: [Move?], edit news: News) {
  proved require @phase == :balking(road), is_between_turns(self, moves)
  proved require every move in moves { spares_the_opened(@traders, move) }
  claim turns_left(self) < turns_left(old self)
  claim is_outcome(old self, moves, self)

  votes = moves.map(move => if move is some(:open(seat)) { seat } else { none })
  seat = ballot.winner(votes, @driver()) else @first_unopened()
  prove votes == bag_votes(moves)
  prove if rightful_winner(bag_votes(moves), driver_of(self)) is none {
    every other in 0..moves.size { fines(moves, seat, has_told_truth(self, seat), other) == 0 }
  }

  @announce(:bag_chosen(votes), edit news)
  @phase = :choosing  // This balk is over, though the donkey may balk again.
  @open(seat, road, moves, edit news)
  @announce(@weighing(), edit news)
  @try_road(road, edit news)
}

fn accusers_of(owner: Seat, moves: [Move?]) -> List<Seat> {
  claim result.size == accuser_count(moves, owner)
  claim every seat, move in moves { result.has(seat) == (seat != owner and move == :open(owner)) }

  seats_where(moves, move => move == :open(owner)).filter(seat => seat != owner)
}

// Coins and turns stay in the hundreds, but the proof that a turn can't crash leaves that out.
fn add_to_tally(tally: Int, change: Int) -> Int { tally + change }

fn charge(edit traders: List<Trader>, payers: [Seat], coins: Int) {
  claim traders.size == old traders.size and every seat, was in old traders {
    now = traders[seat]
    now == Trader { ..was, public_coins: now.public_coins }
      and now.public_coins == was.public_coins - if payers.has(seat) { coins } else { 0 }
  }

  for seat, edit trader in traders {
    if payers.has(seat) {
      trader.public_coins = add_to_tally(trader.public_coins, -coins)
    }
  }
}

// Each bag is opened at most once at a fork, and is then within its share of the limit. So the
// donkey walks on at the latest when all of them have been opened.
fn Game.open(edit self, seat: Seat, road: Road, moves: [Move?], edit news: News) {
  proved require @phase is :choosing, is_between_turns(self, moves)
  proved require seat < @traders.size and not @traders[seat].is_opened
  proved require (rightful_winner(bag_votes(moves), driver_of(self)) else seat) == seat
  proved require if rightful_winner(bag_votes(moves), driver_of(self)) is none {
    is_next_to_open(self, seat)
  }

  claim every other, was in old @traders {
    now = @traders[other]
    is_opened = was.is_opened or other == seat
    gain = fines(moves, seat, has_told_truth(old self, seat), other)
    now == Trader { ..was, public_coins: now.public_coins, is_opened }
      and now.public_coins == was.public_coins + gain
  }

  // Telling the truth never costs a fine.
  claim if has_told_truth(old self, seat) {
    @traders[seat].public_coins >= (old @traders)[seat].public_coins
  }

  claim unopened_count(@traders) == unopened_count(old @traders) - 1
  claim true_weight(@donkey.bags[seat]) <= @route[@fork_index].share(road)
  claim @donkey.bags == (old @donkey.bags).with_item_at(seat, @donkey.bags[seat])

  bag = @donkey.bags[seat]
  was_honest = @traders[seat].declared == bag.goods
  accusers = accusers_of(seat, moves)
  owed = if was_honest { fine } else { -fine }
  charge(edit @traders, accusers, owed)
  @traders[seat].public_coins = add_to_tally(@traders[seat].public_coins, owed * accusers.size)

  thrown = @donkey.cut_down(seat, @fork().share(road))
  @traders[seat].is_opened = true
  suspect = @suspect(seat)
  @announce(:opened(Opening { suspect, bag, was_honest, accusers, coins: fine, thrown }), edit news)
}

fn Game.cross(edit self, road: Road, edit news: News) {
  proved require @phase is :choosing, road == chosen_road(self)
  proved require nobody_has_moved(@traders)
  proved require not is_overloaded(@donkey, @route[@fork_index], road)
  claim turns_left(self) == turns_beyond_fork(old self)
  claim has_crossed(old self, self) and pays_tolls(old self, road, self)
  claim pays_rewards(old self, self)
  claim has_taken(old @donkey, road, @donkey)
  claim @phase is :over or every trader in @traders { trader.declared is none }
  claim before Donkey.cross(_, taken) { taken == road }
  claim Donkey.cross.calls.size == 1

  // Only a trader who has earned a reward hears of one.
  claim before Game.tell(_, audience, event, _) {
    if event is :rewarded(coins) {
      audience is :only(seat)
        and seat < (old @traders).size
        and coins == reward_due(old self, seat, (old @traders)[seat].is_opened) == 2
    }
  }

  if road is :bridge { @take_toll(edit news) }

  // Declarations are judged before the road changes the bags.
  has_bluffed = List.filled_by(@traders.size, seat => @gets_away_with_lie(seat))
  @donkey.cross(road)
  @announce(:crossed(road), edit news)
  @announce(@weighing(), edit news)
  @reward_bluffs(has_bluffed, edit news)
  @move_on(edit news)
}

fn Game.take_toll(edit self, edit news: News) {
  proved require nobody_has_moved(@traders)

  toll = @fork().toll
  payers = seats_where(@traders, trader => trader.backed == :bridge)
  charge(edit @traders, payers, toll)
  @announce(:toll_paid(toll, payers), edit news)
}

fn Game.gets_away_with_lie(self, seat: Seat) -> Bool {
  trader = @traders[seat]
  trader.declared is some(goods) and goods != @donkey.bags[seat].goods and not trader.is_opened
}

// `has_bluffed` has an entry for each seat.
fn Game.reward_bluffs(edit self, has_bluffed: [Bool], edit news: News) {
  proved require has_bluffed.size == @traders.size

  for seat, is_due in has_bluffed {
    if not is_due { continue }
    @traders[seat].rewards = add_to_tally(@traders[seat].rewards, reward)
    @tell(:only(seat), :rewarded(reward), edit news)
  }
}

// Goes on to the next fork, or after the last one to the market.
fn Game.move_on(edit self, edit news: News) {
  proved require @phase is :choosing
  claim turns_left(self) == turns_beyond_fork(old self)
  claim @phase is :over or every trader in @traders { trader.declared is none }

  if @fork_index + 1 == @route.size { return @sell(edit news) }

  @fork_index += 1
  @reach_fork(edit news)
}

fn Game.sell(edit self, edit news: News) {
  @phase = :over
  var sales = List<Sale>()
  for seat, bag in @donkey.bags {
    // This makes the proof of the announcement much quicker.
    invariant sales.size == seat and every at, sale in sales { is_fair_sale(self, at, sale) }

    purse = @traders[seat].purse()
    sales.push(Sale { seat, bag, purse, total: purse + bag.value() })
  }

  contenders = sales.filter(sale => not @traders[sale.seat].has_left)
  best = contenders.map(sale => sale.total).max()
  winners = contenders.filter(sale => sale.total == best).map(sale => sale.seat)
  @announce(:sold(sales, winners), edit news)
}
