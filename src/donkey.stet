// The shared donkey, and the bags on its back.
import ./bag { Bag, Goods, gained_nothing, true_weight }
import ./road { Fork, Road }

// A trader's position in the caravan, and their bag's on the donkey.
pub type Seat = Size

pub type Donkey { pub readonly bags: List<Bag> }
  claim every method { carries_nothing_new(old self, self) }

pub spec fn carries_nothing_new(was: Donkey, now: Donkey) -> Bool {
  now.bags.size == was.bags.size
    and every seat in 0..was.bags.size { gained_nothing(was.bags[seat], now.bags[seat]) }
}

pub spec fn true_load(donkey: Donkey) -> Int { donkey.bags.sum(bag => true_weight(bag)) }

pub spec fn is_overloaded(donkey: Donkey, fork: Fork, road: Road) -> Bool {
  share = match road {
    :ford => fork.ford
    :bridge => fork.bridge
    :climb => fork.climb
  }

  true_load(donkey) > share * donkey.bags.size
}

// What README.md says that each road does to a bag.
pub spec fn is_weathered(was: Bag, road: Road, now: Bag) -> Bool {
  dissolved = if road is :ford { was.goods.salt.ceil_div(4) } else { 0 }
  broken = if road is :climb { was.goods.pots.ceil_div(4) } else { 0 }
  now.goods.salt == was.goods.salt - dissolved
    and now.goods.pots == was.goods.pots - broken
    and now.goods.sponges == was.goods.sponges
    and now.goods.wool == was.goods.wool
    and match (road, was.wetness) {
      (:ford, _) => now.wetness is :soaked
      (:bridge, :soaked) => now.wetness is :damp
      else => now.wetness is :dry
    }
}

pub spec fn has_taken(was: Donkey, road: Road, now: Donkey) -> Bool {
  now.bags.size == was.bags.size
    and every seat, bag in was.bags { is_weathered(bag, road, now.bags[seat]) }
}

pub fn Donkey.new(cargo: [Goods]) -> Donkey { Donkey { bags: cargo.map(goods => Bag(goods)) } }

pub fn Donkey.load(self) -> Int {
  claim result == true_load(self)

  @bags.sum(bag => bag.weight())
}

pub fn Donkey.balks(self, fork: Fork, road: Road) -> Bool {
  claim result == is_overloaded(self, fork, road)

  @load() > fork.limit(road, @bags.size)
}

pub fn Donkey.cross(edit self, road: Road) {
  claim has_taken(old self, road, self)

  for edit bag in @bags { bag.travel(road) }
}

// Returns what was thrown out of that seat's bag.
pub fn Donkey.cut_down(edit self, seat: Seat, share: Size) -> Goods { @bags[seat].cut_down(share) }
