const mixed = Goods { salt: 3, sponges: 1, wool: 1, pots: 1 }

test "water shrinks salt and swells sponges, and drying only takes the water back" {
  var bag = Bag(mixed)
  expect (bag.weight(), bag.value()) == (18, 59)
  bag.soak()
  expect (bag.goods.salt, bag.weight(), bag.value()) == (2, 20, 43)
  bag.air()
  expect (bag.goods.salt, bag.weight(), bag.value()) == (2, 17, 45)
  bag.air()
  expect (bag.goods.salt, bag.weight(), bag.value()) == (2, 14, 47)
}

test "a quarter of the salt or pots is lost, rounded up" {
  (before, after) = each((0, 0), (1, 0), (2, 1), (3, 2), (4, 3), (5, 3), (6, 4))
  var salt = Bag(Goods { salt: before }), pots = Bag(Goods { pots: before })
  salt.soak()
  pots.jolt()
  expect (salt.goods.salt, pots.goods.pots) == (after, after)
}

test "a dry bag loses its salt first, and a soaked one its sponges" {
  var dry = Bag(mixed), soaked = Bag(mixed)
  soaked.soak()
  expect dry.cut_down(13) == Goods { salt: 2 }
  expect soaked.cut_down(15) == Goods { sponges: 1 }

  // Soaked wool is as heavy as salt, and cheaper.
  expect soaked.cut_down(14) == Goods { wool: 1 }
}

test "what's thrown out and what's kept add up to what there was" (bag: Bag, share: u8) {
  var kept = copy bag
  thrown = kept.cut_down(share)
  expect Good.all.all(good => kept.goods.count(good) + thrown.count(good) == bag.goods.count(good))
}
