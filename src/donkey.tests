fn loaded() -> Donkey {
  Donkey([Goods { salt: 6 }, Goods { sponges: 6 }, Goods { wool: 6 }, Goods { pots: 6 }])
}

fn weights(donkey: Donkey) -> List<Int> { donkey.bags.map(bag => bag.weight()) }

test "each road changes each kind of cargo in its own way" {
  var donkey = loaded()
  expect weights(donkey) == [24, 6, 12, 18]
  donkey.cross(:ford)
  expect weights(donkey) == [16, 30, 24, 18]
  donkey.cross(:bridge)
  expect weights(donkey) == [16, 18, 18, 18]
  donkey.cross(:ford)
  donkey.cross(:climb)
  expect weights(donkey) == [12, 6, 12, 12]
  expect donkey.load() == 42
}

test "the donkey carries exactly its limit, and balks at a pound more" {
  fork = Fork { ford: 15, bridge: 16, climb: 14, toll: 2 }
  expect loaded().load() == 60
  expect Road.all.filter(road => loaded().balks(fork, road)) == [:climb]

  heavier = Donkey([Goods { salt: 4 }, Goods { pots: 5 }])
  expect heavier.load() == 31
  expect heavier.balks(fork, :ford)
}

test "cutting every bag to its share ends a balk" (start: Donkey, fork: Fork, road: Road) {
  var donkey = copy start
  for seat in 0..donkey.bags.size { _ = donkey.cut_down(seat, fork.share(road)) }
  expect not donkey.balks(fork, road)
}
