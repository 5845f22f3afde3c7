// A computer trader, for one journey. It never sees the game. All that it knows, it has heard as
// events, just as a person in its seat would have.
import random { Rng }
import ./bag { Bag, Good, Goods, bag_size }
import ./donkey { Seat }
import ./news { Event, Move, Opening, Suspect }
import ./road { Fork, Road }

pub type Bot {
  pub readonly seat: Seat,
  bag_count: Size,
  luck: Rng,
  packing: Goods,
  cover: Bag?,                    // what it declares in place of the truth
  roads: List<Road> = [],         // those taken so far
  known: Map<Seat, Bag> = Map(),  // each bag that has been opened, as it must be by now

  // These are as it last heard them.
  bag: Bag = Bag(Goods {}),
  load: Int = 0,
  fork: Fork? = none,
}
  claim is_full(@packing)

spec fn is_full(goods: Goods) -> Bool { goods.salt + goods.sponges + goods.wool + goods.pots == 6 }

spec fn is_listed(seat: Seat, suspects: [Suspect]) -> Bool {
  any suspect in suspects { suspect.seat == seat }
}

pub fn Bot.new(seat: Seat, bag_count: Size, seed: u64) -> Bot {
  var luck = random.stream(seed, seat)
  (first, second) = (draw_bag(edit luck), draw_bag(edit luck))
  Bot { seat, bag_count, luck, packing: first, cover: cover_for(first, second) }
}

fn draw_bag(edit luck: Rng) -> Goods {
  claim is_full(result) and 2 <= result.salt <= 4

  others = [Good.sponges, :wool, :pots]
  salt = luck.between(2, 4)
  var goods = Goods { salt }
  for _ in salt..bag_size {
    good = others[luck.below(others.size)]
    goods.set(good, goods.count(good) + 1)
  }

  goods
}

fn cover_for(packing: Goods, second: Goods) -> Bag? {
  if Bag(second).weight() < Bag(packing).weight() { Bag(second) } else { none }
}

// Returns its move, if the event asks for one.
pub fn Bot.hear(edit self, event: Event) -> Move? uses nothing {
  claim match event {
    :asked_to_pack => result is some(:pack(goods)) and is_full(goods)
    :asked_to_declare => result is some(:declare(_))
    :asked_for_road => result is some(:vote(_))
    :asked_for_bag(suspects, _) =>
      result is some(:open(seat)) and (seat == @seat or is_listed(seat, suspects))
    else => result is none
  }

  match event {
    :asked_to_pack => return :pack(@packing)
    :asked_to_declare => return :declare((@cover else @bag).goods)
    :asked_for_road => return :vote(@best_road(@fork else panic("the signpost comes first")))
    :asked_for_bag(suspects, share) => return :open(@accuse(suspects, share))
    :own_bag(bag) => @bag = bag
    :weighed(pounds) => @load = pounds
    :fork_reached(_, fork, _) => @fork = fork
    :crossed(road) => @note_crossing(road)
    :opened(opening) => @note_opening(opening)
    else => {}
  }

  none
}

fn Bot.note_crossing(edit self, road: Road) {
  @roads.push(road)
  if edit @cover is some(cover) { cover.travel(road) }
  for _, edit bag in @known { bag.travel(road) }
}

fn Bot.note_opening(edit self, opening: Opening) {
  Opening { suspect, bag, thrown, .. } = opening
  var kept = Goods {}
  for good in Good.all { kept.set(good, bag.goods.count(good) - thrown.count(good)) }
  @known[suspect.seat] = Bag(kept, bag.wetness)
  if suspect.seat == @seat { @cover = none }
}

// Ties go to the ford, then the bridge.
fn Bot.best_road(self, fork: Fork) -> Road {
  Road.all.min_by(road => -@worth_after(fork, road)) else panic("there are three roads")
}

// If the donkey would balk, this assumes that its own bag is cut down.
fn Bot.worth_after(self, fork: Fork, road: Road) -> Int {
  var bag = copy @bag
  if @load > fork.limit(road, @bag_count) { _ = bag.cut_down(fork.share(road)) }
  bag.travel(road)
  bag.value() - if road is :bridge { fork.toll } else { 0 }
}

fn Bot.accuse(edit self, suspects: [Suspect], share: Int) -> Seat {
  claim result == @seat or is_listed(result, suspects)

  var liars = List<Seat>(), lots = List<Seat>()  // There's a lot for each declared pound.
  for Suspect { seat, declared } in suspects {
    if seat == @seat { continue }
    if declared is some(bag) and @could_hold(seat, bag.goods) {
      if not @knows_is_within(seat, share) { lots.grow_by(bag.weight(), seat) }
    } else {
      liars.push(seat)
    }
  }

  // If all the others are within their shares, its own bag isn't, so that can't have been opened.
  @luck.choice(liars) else @luck.choice(lots) else @seat
}

fn Bot.knows_is_within(self, seat: Seat, share: Int) -> Bool {
  @known.get(seat) is some(bag) and bag.weight() <= share
}

fn Bot.could_hold(self, seat: Seat, goods: Goods) -> Bool {
  if @known.get(seat) is some(bag) { return bag.goods == goods }

  // No road takes sponges or wool, so the rest of the bag was packed with salt and pots.
  rest = bag_size - goods.sponges - goods.wool
  for salt in 0..=rest {
    var bag = Bag(Goods { ..goods, salt, pots: rest - salt })
    for road in @roads { bag.travel(road) }
    if bag.goods == goods { return true }
  }

  false
}
