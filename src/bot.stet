// A computer trader, for one journey. It never sees the game. All that it knows, it has heard as
// events, just as a person in its seat would have.
import random { Rng }
import ./bag { Bag, Good, Goods, bag_size }
import ./donkey { Seat }
import ./news { Event, Move }
import ./road { Fork, Road }

pub type Bot {
  pub readonly seat: Seat,
  bag_count: Size,
  luck: Rng,
  packing: Goods,
  cover: Bag?,  // what it declares in place of the truth

  // These are as it last heard them.
  bag: Bag = Bag(Goods {}),
  load: Int = 0,
  fork: Fork? = none,
}

pub fn Bot.new(seat: Seat, bag_count: Size, seed: u64) -> Bot {
  var luck = random.new(seed)
  (first, second) = (draw_bag(edit luck), draw_bag(edit luck))
  Bot { seat, bag_count, luck, packing: first, cover: cover_for(first, second) }
}

fn draw_bag(edit luck: Rng) -> Goods {
  others = [Good.sponges, :wool, :pots]
  salt = luck.between(2, 4)
  var goods = Goods { salt }
  for _ in salt..bag_size {
    good = others[luck.below(others.size)]
    goods.set(good, goods.count(good) + 1)
  }

  goods
}

fn cover_for(packing: Goods, second: Goods) -> Bag? {
  if Bag(second).weight() < Bag(packing).weight() { Bag(second) } else { none }
}

// Returns its move, if the event asks for one.
pub fn Bot.hear(edit self, event: Event) -> Move? uses nothing {
  match event {
    :asked_to_pack => return :pack(@packing)
    :asked_to_declare => return :declare((@cover else @bag).goods)
    :asked_for_road => return :vote(@best_road(@fork else panic("the signpost comes first")))
    :own_bag(bag) => @bag = bag
    :weighed(pounds) => @load = pounds
    :fork_reached(_, fork, _) => @fork = fork
    :crossed(road) => if edit @cover is some(cover) { cover.travel(road) }
    :opened(opening) => if opening.suspect.seat == @seat { @cover = none }
    else => {}
  }

  none
}

// Ties go to the ford, then the bridge.
fn Bot.best_road(self, fork: Fork) -> Road {
  Road.all.min_by(road => -@worth_after(fork, road)) else panic("there are three roads")
}

// If the donkey would balk, this assumes that its own bag is cut down.
fn Bot.worth_after(self, fork: Fork, road: Road) -> Int {
  var bag = copy @bag
  if @load > fork.limit(road, @bag_count) { _ = bag.cut_down(fork.share(road)) }
  bag.travel(road)
  bag.value() - if road is :bridge { fork.toll } else { 0 }
}
