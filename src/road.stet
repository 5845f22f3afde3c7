// The forks between the inn and the market.
import random { Rng }

pub const fork_count = 4

pub type Road = ford | bridge | climb

pub type Share = Int where 0 <= it <= 100  // pounds for each bag

// Each road's limit is given for one bag, so that a fork suits a caravan of any size.
pub data Fork { ford: Share, bridge: Share, climb: Share, toll: u8 }

pub fn Fork.share(self, road: Road) -> Share {
  match road {
    :ford => @ford
    :bridge => @bridge
    :climb => @climb
  }
}

pub fn Fork.limit(self, road: Road, bag_count: Size) -> Int { @share(road) * bag_count }

// The donkey tires as it goes, so the limits tend to fall along the route.
pub fn draw_route(edit rng: Rng) -> List<Fork> {
  claim result.size == 4

  var route = List<Fork>()
  for tiredness in 0..fork_count {
    route.push(Fork {
      ford: rng.between(19, 24) - tiredness,
      bridge: rng.between(14, 19) - tiredness,
      climb: rng.between(12, 17) - tiredness,
      toll: u8(rng.between(1, 3)),
    })
  }

  route
}

test "every road lets each bag keep something" (seed: u64) {
  var rng = random.new(seed)
  route = draw_route(edit rng)
  expect route.size == 4
  expect route.all(fork => Road.all.all(road => fork.share(road) >= 9))
}

test "each road's limits cover their whole range, which falls by a pound at each fork" {
  var rng = random.new(1)
  routes = List.filled_by(200, _ => draw_route(edit rng))
  (road, least) = each((Road.ford, 19), (Road.bridge, 14), (Road.climb, 12))
  for passed in 0..4 {
    shares = Set.of(routes.map(route => route[passed].share(road) + passed))
    expect shares.keys().sorted() == List.filled_by(6, extra => least + extra)
  }
}
