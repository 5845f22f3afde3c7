import ./news { Opening, Suspect }

// It has the first of four seats.
fn having_drawn(first: Goods, second: Goods) -> Bot {
  Bot { ..Bot(0, 4, 1), packing: first, cover: cover_for(first, second) }
}

fn Bot.learn(edit self, events: List<Event>) {
  for event in events { expect @hear(event) is none }
}

fn opening_of(seat: Seat, bag: Bag, thrown: Goods = Goods {}) -> Event {
  suspect = Suspect { seat, declared: none }
  :opened(Opening { suspect, bag, was_honest: false, accusers: [], coins: 2, thrown })
}

// Whether about `odds` in `out_of` of the draws were hits, to within 2 in 100.
fn has_odds(hits: Int, draws: Int, odds: Int, out_of: Int) -> Bool {
  (hits * out_of - odds * draws).abs() * 50 <= draws * out_of
}

test "a drawn bag has 2, 3 or 4 salt, and any of the other goods, with even odds" {
  var luck = random.new(1)
  bags = List.filled_by(6000, _ => draw_bag(edit luck))
  expect bags.all(goods => goods.size() == 6 and 2 <= goods.salt <= 4)
  for salt in 2..=4 {
    expect has_odds(bags.count(goods => goods.salt == salt), bags.size, 1, 3)
  }

  others = bags.sum(goods => 6 - goods.salt)
  for good in [Good.sponges, :wool, :pots] {
    expect has_odds(bags.sum(goods => Int(goods.count(good))), others, 1, 3)
  }
}

test "it declares a lighter second bag as the roads would leave it, until its own is opened" {
  (first, second) = (Goods { salt: 4, pots: 2 }, Goods { salt: 2, sponges: 3, pots: 1 })
  var bot = having_drawn(first, second)
  expect bot.hear(:asked_to_pack) == :pack(first)
  bot.learn([:own_bag(Bag(first))])
  expect bot.hear(:asked_to_declare) == :declare(second)

  bot.learn([opening_of(1, Bag(first))])
  bot.learn([:crossed(:ford), :own_bag(Bag(Goods { salt: 3, pots: 2 }, :soaked))])
  expect bot.hear(:asked_to_declare) == :declare(Goods { salt: 1, sponges: 3, pots: 1 })

  left = Bag(Goods { salt: 3, pots: 1 })
  bot.learn([:crossed(:climb), :own_bag(left)])
  expect bot.hear(:asked_to_declare) == :declare(Goods { salt: 1, sponges: 3 })

  bot.learn([opening_of(0, left), :crossed(:bridge), :own_bag(left)])
  expect bot.hear(:asked_to_declare) == :declare(left.goods)
}

test "it tells the truth if its second bag is no lighter" {
  first = Goods { salt: 2, wool: 4 }
  second = each(Goods { salt: 2, sponges: 2, pots: 2 }, Goods { salt: 4, pots: 2 })
  var bot = having_drawn(first, second)
  bot.learn([:own_bag(Bag(first))])
  expect bot.hear(:asked_to_declare) == :declare(first)

  bot.learn([:crossed(:climb), :own_bag(Bag(first))])
  expect bot.hear(:asked_to_declare) == :declare(first)

  forded = Goods { salt: 1, wool: 4 }
  bot.learn([:crossed(:ford), :own_bag(Bag(forded, :soaked))])
  expect bot.hear(:asked_to_declare) == :declare(forded)
}

// What each road is worth to it, and its vote. The limits are for the whole donkey.
fn weigh_up(goods: Goods, load: Int, limits: [Int; 3], toll: u8) -> (List<Int>, Road) {
  fork = Fork { ford: limits[0] / 4, bridge: limits[1] / 4, climb: limits[2] / 4, toll }
  var bot = having_drawn(goods, Goods { salt: 2, sponges: 4 })
  bot.learn([:weighed(load), :fork_reached(1, fork, 0), :own_bag(Bag(goods))])
  some(:vote(vote)) = bot.hear(:asked_for_road) else panic("it didn't vote")
  (Road.all.map(road => bot.worth_after(fork, road)), vote)
}

test weigh_up {
  Goods { salt: 3, sponges: 3 }, 66, [80, 56, 68], 2 => ([45, 43, 57], :climb)
  Goods { salt: 3, sponges: 3 }, 66, [80, 56, 48], 2 => ([45, 43, 45], :ford)
  Goods { salt: 3, sponges: 3 }, 66, [80, 68, 48], 2 => ([45, 55, 45], :bridge)

  // A load that's exactly at the limit isn't cut down, even if its own bag is over its share.
  Goods { salt: 3, sponges: 3 }, 48, [80, 68, 48], 2 => ([45, 55, 57], :climb)

  // The bridge wins a tie with the climb.
  Goods { salt: 3, sponges: 3 }, 66, [80, 68, 68], 0 => ([45, 57, 57], :bridge)
}
