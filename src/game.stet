// One journey from the inn to the market. It's played in turns, in which everyone moves at once.
// Nothing here knows about names, words or time: a change only reports what happened, as News.
import ./bag { Goods, bag_size }
import ./ballot
import ./donkey { Donkey, Seat }
import ./news { Move, News, Sale }
import ./road { Fork, Road }

pub const min_traders = 4
pub const max_traders = 7

pub type Phase = packing | declaring | choosing | over

data Trader {
  purse: Int = 0,        // Tolls and fines can take this below zero.
  move: Move? = none,    // in this turn
  backed: Road? = none,  // at this fork
}

pub type Game {
  traders: List<Trader>,
  pub readonly donkey: Donkey,
  route: List<Fork>,
  fork_index: Size = 0,
  pub readonly phase: Phase = :packing,
}

pub table Refusal | advice: Str {
  out_of_turn     | "You can't do that now. Type look to see what's wanted."
  wrong_size      | "Pack exactly 6 items, as in: pack 2 salt 1 sponge 2 wool 1 pot"
}

// A trader who doesn't pack carries their seat's bag from `spare_bags`.
pub fn Game.new(spare_bags: [Goods], take route: List<Fork>, edit news: News) -> Game {
  require min_traders <= spare_bags.size <= max_traders, not route.is_empty()

  news.announce(:asked_to_pack)
  Game { traders: List.filled(spare_bags.size, Trader {}), donkey: Donkey(spare_bags), route }
}

fn Game.fork(self) -> Fork { @route[@fork_index] }

// The driver breaks ties, and the job passes round the table at each fork.
fn Game.driver(self) -> Seat { @fork_index % @traders.size }

fn Game.seats_where(self, test: fn(Trader) -> Bool) -> List<Seat> {
  var seats = List<Seat>()
  for seat, trader in @traders {
    if test(trader) { seats.push(seat) }
  }

  seats
}

fn Game.refusal(self, move: Move) -> Refusal? {
  match (@phase, move) {
    (:packing, :pack(goods)) => if goods.size() == bag_size { none } else { :wrong_size }
    (:declaring, :declare(_)) | (:choosing, :vote(_)) => none
    else => :out_of_turn
  }
}

// A trader may change their move until the turn ends, which it does once everyone has moved.
pub fn Game.play(edit self, seat: Seat, move: Move, edit news: News) {
  if @refusal(move) is some(refusal) { fail refusal }

  @traders[seat].move = move
  if move is :declare(goods) {
    news.announce(:declared(seat, goods))
  } else {
    news.whisper(seat, :noted(move))
    news.tell_others(seat, :moved(seat))
  }

  if @traders.all(trader => trader.move is not none) { @end_turn(edit news) }
}

fn Game.end_turn(edit self, edit news: News) {
  match @phase {
    :packing => @set_out(edit news)
    :declaring => {
      @phase = :choosing
      news.announce(:asked_for_road)
    }
    :choosing => @choose_road(edit news)
    :over => {}
  }

  for edit trader in @traders { trader.move = none }
}

fn Game.set_out(edit self, edit news: News) {
  @donkey = Donkey(List.filled_by(@traders.size, seat => {
    if @traders[seat].move is some(:pack(goods)) { goods } else { @donkey.bags[seat].goods }
  }))

  news.announce(:weighed(@donkey.load()))
  @reach_fork(edit news)
}

fn Game.reach_fork(edit self, edit news: News) {
  @phase = :declaring
  news.announce(:fork_reached(@fork_index + 1, @fork(), @driver()))
  for seat, bag in @donkey.bags { news.whisper(seat, :own_bag(bag)) }
  news.announce(:asked_to_declare)
}

fn Game.choose_road(edit self, edit news: News) {
  for edit trader in @traders {
    trader.backed = if trader.move is some(:vote(road)) { road } else { none }
  }

  votes = @traders.map(trader => trader.backed)
  road = ballot.winner(votes, @driver()) else :ford
  news.announce(:road_chosen(road, votes))
  @cross(road, edit news)
}

fn Game.cross(edit self, road: Road, edit news: News) {
  if road is :bridge {
    toll = @fork().toll
    payers = @seats_where(trader => trader.backed == :bridge)
    for seat in payers { @traders[seat].purse -= toll }
    news.announce(:toll_paid(toll, payers))
  }

  @donkey.cross(road)
  news.announce(:crossed(road))
  news.announce(:weighed(@donkey.load()))
  if @fork_index + 1 == @route.size { return @sell(edit news) }

  @fork_index += 1
  @reach_fork(edit news)
}

fn Game.sell(edit self, edit news: News) {
  @phase = :over
  var sales = List<Sale>()
  for seat, bag in @donkey.bags {
    purse = @traders[seat].purse
    sales.push(Sale { seat, bag, purse, total: bag.value() + purse })
  }

  best = sales.map(sale => sale.total).max()
  winners = sales.filter(sale => sale.total == best).map(sale => sale.seat)
  news.announce(:sold(sales, winners))
}
