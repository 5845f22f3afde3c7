// A game as a caravan plays it: with names for its seats, a timer and the computer traders.
import random
import ./bag { Goods }
import ./bot { Bot }
import ./command { Order }
import ./donkey { Seat }
import ./game { Game, is_awaited, is_true_declaration }
import ./news { Event, Move, News }
import ./refusal { Refusal }
import ./road { Fork }

// When the donkey balks again, an `open` in this first part of the turn may be a leftover.
const reading_time = 2s

// All that's left to chance in a journey.
pub data Draw {
  names: List<Text>,        // in seat order
  spare_bags: List<Goods>,  // for those who don't pack
  route: List<Fork>,
  bot_seed: u64,
}

// The computer traders' luck has a seed of its own, so that it has nothing to do with the rest.
pub fn Draw.new(take names: List<Text>, seed: u64, bot_seed: u64) -> Draw {
  var rng = random.new(seed)
  rng.shuffle(edit names)
  spare_bags = List.filled_by(names.size, _ => bag.draw_goods(edit rng))
  Draw { names, spare_bags, route: road.draw_route(edit rng), bot_seed }
}

data Timer { turn: Int, start: MonotonicTime, deadline: MonotonicTime }

pub type Journey {
  pub readonly game: Game,
  pub readonly names: List<Text>,  // Each seat keeps its name, even if its trader leaves.
  bots: List<Bot>,                 // in seat order
  timer: Timer? = none,            // `begin_turn` sets this.
}

// `hired` says which of the names are computer traders'.
pub fn Journey.new(take draw: Draw, hired: [Text], edit news: News) -> Journey {
  Draw { names, spare_bags, route, bot_seed } = take draw
  var bots = List<Bot>()
  for seat, name in names {
    if hired.has(name) { bots.push(Bot(seat, names.size, bot_seed)) }
  }

  Journey { game: Game(spare_bags, route, edit news), names, bots }
}

fn Journey.seat_of(self, name: Str) -> Seat {
  @names.find_where(other => other == name) else fail Refusal.no_such_trader
}

pub fn Journey.member_seat(self, name: Str) -> Seat {
  @seat_of(name) catch _ { panic("nobody joins a caravan during its journey") }
}

pub fn Journey.is_over(self) -> Bool { @game.phase is :over }

pub fn Journey.view(self, name: Str) -> List<Event> { @game.view(@member_seat(name)) }

pub fn Journey.leave(edit self, name: Str, edit news: News) {
  @game.leave(@member_seat(name), edit news)
}

pub fn Journey.play(edit self, name: Str, order: Order, edit news: News) {
  if order is :open(_) and @is_too_soon_to_open() { fail Refusal.too_soon }

  @move_person(@member_seat(name), order, edit news)
}

fn Journey.move_for(self, seat: Seat, order: Order) -> Move {
  match order {
    :pack(goods) => :pack(goods)
    :declare(goods) => :declare(goods)
    :declare_truth => @game.true_declaration(seat)
    :vote(road) => :vote(road)
    :open(name) => :open(@seat_of(name))
  }
}

fn Journey.move_person(edit self, seat: Seat, order: Order, edit news: News) {
  // `declare truth` gives away only the mover's own goods, and is never a lie.
  claim before Game.play(game, mover, move, _) {
    if order is :declare_truth { is_true_declaration(game, mover, move) }
  }

  // Any other declaration is just what was typed.
  claim before Game.play(_, _, move, _) {
    if move is :declare(goods) { order is :declare_truth or order == :declare(goods) }
  }

  @game.play(seat, @move_for(seat, order), edit news)
}

// A short turn leaves half of its time for voting.
fn Journey.is_too_soon_to_open(self) -> Bool {
  @game.has_balked_again()
    and @timer is some(timer)
    and Clock.monotonic() - timer.start < min(reading_time, (timer.deadline - timer.start) / 2)
}

pub fn Journey.time_left(self) -> Duration? {
  @timer.map(timer => max(timer.deadline - Clock.monotonic(), 0s))
}

pub fn Journey.is_overdue(self) -> Bool {
  @timer is some(timer) and Clock.monotonic() >= timer.deadline
}

pub fn Journey.time_out(edit self, edit news: News) { @game.time_out(edit news) }

// Whether the game has reached a turn that `begin_turn` hasn't been called for.
pub fn Journey.has_new_turn(self) -> Bool { @timer?.turn != @game.turn }

// Starts the timer, and has the computer traders answer the news that began the turn. Returns the
// news of their moves, which can't end the turn, as a person has yet to move.
pub fn Journey.begin_turn(edit self, turn_time: Duration, news: News) -> News {
  start = Clock.monotonic()
  @timer = Timer { turn: @game.turn, start, deadline: start + turn_time }
  @move_bots(news)
}

fn Journey.move_bots(edit self, news: News) -> News {
  // It hears only what a person in its seat would, and the move that's played there is its answer.
  claim before Bot.hear(bot, event) { news.heard_by(bot.seat).has(event) }
  claim before Game.play(_, seat, move, _) {
    last Bot.hear(mover, _) returned answer and mover.seat == seat and answer == move
  }

  // It never ends a turn for anyone else, or moves for them.
  claim every seat: Seat {
    if is_awaited(old @game, seat) and every bot in old @bots { bot.seat != seat } {
      is_awaited(@game, seat) and @game.turn == old @game.turn
    }
  }

  var replies = News()
  for edit bot in @bots {
    for event in news.heard_by(bot.seat) {
      move = bot.hear(event) else continue
      @game.play(bot.seat, move, edit replies) catch _ {
        panic("a computer trader's move is legal")
      }
    }
  }

  replies
}
