// One trader's bag: what it weighs, what the road does to it, and what it fetches.
import random { Rng }
import ./road { Road }

pub const bag_size = 6

pub type Count = Int where 0 <= it <= bag_size

// For one item: its dry weight in pounds, the pounds of water that it holds for each level of
// wetness, its price in coins, and the coins that it loses for each level of wetness.
pub table Good | one: Str | pounds: u8 | soak: u8 | price: u8 | spoilage: u8 {
  salt         | "salt"   | 4          | 0        | 12        | 0
  sponges      | "sponge" | 1          | 2        | 7         | 0
  wool         | "wool"   | 2          | 1        | 8         | 2
  pots         | "pot"    | 3          | 0        | 8         | 0
}

pub table Wetness | level: u8 {
  dry             | 0
  damp            | 1
  soaked          | 2
}

pub fn Good.weight(self, wetness: Wetness) -> Int { @pounds + Int(@soak) * wetness.level }

pub fn Good.value(self, wetness: Wetness) -> Int { @price - Int(@spoilage) * wetness.level }

pub data Goods { salt: Count = 0, sponges: Count = 0, wool: Count = 0, pots: Count = 0 }

pub fn Goods.count(self, good: Good) -> Count {
  match good {
    :salt => @salt
    :sponges => @sponges
    :wool => @wool
    :pots => @pots
  }
}

pub fn Goods.set(edit self, good: Good, count: Count) {
  match good {
    :salt => @salt = count
    :sponges => @sponges = count
    :wool => @wool = count
    :pots => @pots = count
  }
}

// Returns a full bag's worth of goods, chosen at random.
pub fn draw_goods(edit rng: Rng) -> Goods {
  var goods = Goods {}
  for _ in 0..bag_size {
    good = Good.all[rng.below(Good.all.size)]
    goods.set(good, goods.count(good) + 1)
  }

  goods
}

// Adds up an amount for each item.
fn Goods.total(self, amount: fn(Good) -> Int) -> Int {
  @salt * amount(:salt)
    + @sponges * amount(:sponges)
    + @wool * amount(:wool)
    + @pots * amount(:pots)
}

pub fn Goods.size(self) -> Int { @total(_ => 1) }

pub type Bag { pub readonly goods: Goods, pub readonly wetness: Wetness }
  // Whatever happens to a bag, nothing that it has lost comes back.
  claim every method { gained_nothing(old self, self) }

pub spec fn gained_nothing(was: Bag, now: Bag) -> Bool {
  now.goods.salt <= was.goods.salt
    and now.goods.sponges <= was.goods.sponges
    and now.goods.wool <= was.goods.wool
    and now.goods.pots <= was.goods.pots
}

// The cargo plus the water that it holds, with the numbers that players are told. This doesn't use
// the table above, so that it checks the table too.
pub spec fn true_weight(bag: Bag) -> Int {
  goods = bag.goods
  cargo = 4 * goods.salt + goods.sponges + 2 * goods.wool + 3 * goods.pots
  water = match bag.wetness {
    :dry => 0
    :damp => 2 * goods.sponges + goods.wool
    :soaked => 4 * goods.sponges + 2 * goods.wool
  }

  cargo + water
}

// The same for what the market owes.
pub spec fn true_price(bag: Bag) -> Int {
  goods = bag.goods
  wool_price = match bag.wetness {
    :dry => 8
    :damp => 6
    :soaked => 4
  }

  12 * goods.salt + 7 * goods.sponges + wool_price * goods.wool + 8 * goods.pots
}

// Whether what was kept and what was thrown out add up to the whole bag.
pub spec fn was_cut_from(whole: Bag, kept: Bag, thrown: Goods) -> Bool {
  kept.wetness == whole.wetness and every good: Good {
    kept.goods.count(good) + thrown.count(good) == whole.goods.count(good)
  }
}

pub fn Bag.new(goods: Goods, wetness: Wetness = :dry) -> Bag { Bag { goods, wetness } }

pub fn Bag.weight(self) -> Int {
  claim result == true_weight(self)

  @goods.total(good => good.weight(@wetness))
}

// What the market pays.
pub fn Bag.value(self) -> Int {
  claim result == true_price(self)

  @goods.total(good => good.value(@wetness))
}

// What's left once a quarter is lost, rounding the loss up.
fn less_a_quarter(count: Count) -> Count { count * 3 / 4 }

pub fn Bag.soak(edit self) {
  @wetness = :soaked
  @goods.salt = less_a_quarter(@goods.salt)
}

pub fn Bag.air(edit self) {
  claim @goods == old @goods

  @wetness = if @wetness is :soaked { :damp } else { :dry }
}

pub fn Bag.dry_out(edit self) {
  claim @goods == old @goods

  @wetness = :dry
}

pub fn Bag.jolt(edit self) { @goods.pots = less_a_quarter(@goods.pots) }

pub fn Bag.travel(edit self, road: Road) {
  match road {
    :ford => @soak()
    :bridge => @air()
    :climb => {
      @dry_out()
      @jolt()
    }
  }
}

// Throws items out until the bag weighs no more than `share`, and returns them. The heaviest go
// first, counting their water, and of those the cheapest.
pub fn Bag.cut_down(edit self, share: Size) -> Goods {
  claim true_weight(self) <= share
  claim if true_weight(old self) <= share { self == old self }
  claim was_cut_from(old self, self, result)

  var thrown = Goods {}
  while @weight() > share {
    invariant was_cut_from(old self, self, thrown)

    held = Good.all.filter(good => @goods.count(good) > 0)
    good = held.min_by(good => (-good.weight(@wetness), good.value(@wetness)))
      else panic("a bag that weighs something holds something")
    @goods.set(good, @goods.count(good) - 1)
    thrown.set(good, thrown.count(good) + 1)
  }

  thrown
}
