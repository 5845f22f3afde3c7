import ./game { Game }
import ./news { News }

// It has the first of four seats.
fn having_drawn(first: Goods, second: Goods) -> Bot {
  Bot { ..Bot(0, 4, 1), packing: first, cover: cover_for(first, second) }
}

fn Bot.learn(edit self, events: List<Event>) {
  for event in events { expect @hear(event) is none }
}

fn opening_of(seat: Seat, bag: Bag, thrown: Goods = Goods {}) -> Event {
  suspect = Suspect { seat, declared: none }
  :opened(Opening { suspect, bag, was_honest: false, accusers: [], coins: 2, thrown })
}

// Whether about `odds` in `out_of` of the draws were hits, to within 2 in 100.
fn has_odds(hits: Int, draws: Int, odds: Int, out_of: Int) -> Bool {
  (hits * out_of - odds * draws).abs() * 50 <= draws * out_of
}

test "a drawn bag has 2, 3 or 4 salt, and any of the other goods, with even odds" {
  var luck = random.new(1)
  bags = List.filled_by(6000, _ => draw_bag(edit luck))
  expect bags.all(goods => goods.size() == 6 and 2 <= goods.salt <= 4)
  for salt in 2..=4 {
    expect has_odds(bags.count(goods => goods.salt == salt), bags.size, 1, 3)
  }

  others = bags.sum(goods => 6 - goods.salt)
  for good in [Good.sponges, :wool, :pots] {
    expect has_odds(bags.sum(goods => Int(goods.count(good))), others, 1, 3)
  }
}

test "it declares a lighter second bag as the roads would leave it, until its own is opened" {
  (first, second) = (Goods { salt: 4, pots: 2 }, Goods { salt: 2, sponges: 3, pots: 1 })
  var bot = having_drawn(first, second)
  expect bot.hear(:asked_to_pack) == :pack(first)
  bot.learn([:own_bag(Bag(first))])
  expect bot.hear(:asked_to_declare) == :declare(second)

  bot.learn([opening_of(1, Bag(first))])
  bot.learn([:crossed(:ford), :own_bag(Bag(Goods { salt: 3, pots: 2 }, :soaked))])
  expect bot.hear(:asked_to_declare) == :declare(Goods { salt: 1, sponges: 3, pots: 1 })

  left = Bag(Goods { salt: 3, pots: 1 })
  bot.learn([:crossed(:climb), :own_bag(left)])
  expect bot.hear(:asked_to_declare) == :declare(Goods { salt: 1, sponges: 3 })

  bot.learn([opening_of(0, left), :crossed(:bridge), :own_bag(left)])
  expect bot.hear(:asked_to_declare) == :declare(left.goods)
}

test "it tells the truth if its second bag is no lighter" {
  first = Goods { salt: 2, wool: 4 }
  second = each(Goods { salt: 2, sponges: 2, pots: 2 }, Goods { salt: 4, pots: 2 })
  var bot = having_drawn(first, second)
  bot.learn([:own_bag(Bag(first))])
  expect bot.hear(:asked_to_declare) == :declare(first)

  bot.learn([:crossed(:climb), :own_bag(Bag(first))])
  expect bot.hear(:asked_to_declare) == :declare(first)

  forded = Goods { salt: 1, wool: 4 }
  bot.learn([:crossed(:ford), :own_bag(Bag(forded, :soaked))])
  expect bot.hear(:asked_to_declare) == :declare(forded)
}

// What each road is worth to it, and its vote. The limits are for the whole donkey.
fn weigh_up(goods: Goods, load: Int, limits: [Int; 3], toll: u8) -> (List<Int>, Road) {
  fork = Fork { ford: limits[0] / 4, bridge: limits[1] / 4, climb: limits[2] / 4, toll }
  var bot = having_drawn(goods, Goods { salt: 2, sponges: 4 })
  bot.learn([:weighed(load), :fork_reached(1, fork, 0), :own_bag(Bag(goods))])
  some(:vote(vote)) = bot.hear(:asked_for_road) else panic("it didn't vote")
  (Road.all.map(road => bot.worth_after(fork, road)), vote)
}

test weigh_up {
  Goods { salt: 3, sponges: 3 }, 66, [80, 56, 68], 2 => ([45, 43, 57], :climb)
  Goods { salt: 3, sponges: 3 }, 66, [80, 56, 48], 2 => ([45, 43, 45], :ford)
  Goods { salt: 3, sponges: 3 }, 66, [80, 68, 48], 2 => ([45, 55, 45], :bridge)

  // A load that's exactly at the limit isn't cut down, even if its own bag is over its share.
  Goods { salt: 3, sponges: 3 }, 48, [80, 68, 48], 2 => ([45, 55, 57], :climb)

  // The bridge wins a tie with the climb.
  Goods { salt: 3, sponges: 3 }, 66, [80, 68, 68], 0 => ([45, 57, 57], :bridge)
}

const ann = 1
const bob = 2
const cy = 3

// Its votes at many balks on the far side of a ford, where a share is 15 lb. Its own bag may be
// opened, and so may those that are listed with their declarations.
fn Bot.votes_at_balks(edit self, declarations: List<(Seat, Goods?)>) -> List<Seat> {
  suspects = [Suspect { seat: 0, declared: none }] + declarations.map(((seat, declared)) => {
    Suspect { seat, declared: declared.map(goods => Bag(goods, :soaked)) }
  })

  List.filled_by(4000, _ => {
    some(:open(seat)) = @hear(:asked_for_bag(suspects, 15)) else panic("it didn't vote")
    seat
  })
}

// `odds` has one for each seat, and a seat with 0 must get no votes at all.
fn are_shared(votes: [Seat], odds: [Int; 4]) -> Bool {
  [0, ann, bob, cy].all(seat => {
    hits = votes.count(vote => vote == seat)
    (hits == 0) == (odds[seat] == 0) and has_odds(hits, votes.size, odds[seat], odds.sum())
  })
}

const likely: List<(Seat, Goods?)> = [(ann, Goods { salt: 3, wool: 2 }), (bob, Goods { salt: 4 })]

test "it draws evenly from the declarations that are missing or can't be true" {
  var bot = Bot(0, 4, 1)
  bot.learn([:crossed(:ford)])
  (six_salt, four_salt) = (Goods { salt: 6 }, Goods { salt: 4 })
  one_liar = bot.votes_at_balks([(ann, six_salt), (bob, four_salt), (cy, Goods { wool: 6 })])
  expect are_shared(one_liar, [0, 1, 0, 0])

  one_silent_too = bot.votes_at_balks([(ann, six_salt), (bob, four_salt), (cy, none)])
  expect are_shared(one_silent_too, [0, 1, 0, 1])
}

test "if every declaration could be true, it draws by declared weight, water included" {
  var bot = Bot(0, 4, 1)
  bot.learn([:crossed(:ford)])
  expect are_shared(bot.votes_at_balks(likely + [(cy, Goods { wool: 6 })]), [0, 20, 16, 24])
}

test "it remembers an opened bag, and votes for its own once the rest are known to be light" {
  var bot = Bot(0, 4, 1)
  bot.learn([opening_of(cy, Bag(Goods { salt: 6 }), Goods { salt: 2 }), :crossed(:ford)])
  expect are_shared(bot.votes_at_balks(likely + [(cy, Goods { salt: 4 })]), [0, 0, 0, 1])
  expect are_shared(bot.votes_at_balks(likely + [(cy, Goods { salt: 3 })]), [0, 20, 16, 0])
  expect are_shared(bot.votes_at_balks([(cy, Goods { salt: 3 })]), [1, 0, 0, 0])
}

test "an opened bag is passed over at exactly its share, but not once water takes it over" {
  (at_share, over) = (Goods { sponges: 3 }, Goods { wool: 4 })
  var bot = Bot(0, 4, 1)
  bot.learn([opening_of(bob, Bag(at_share)), opening_of(cy, Bag(over)), :crossed(:ford)])
  expect are_shared(bot.votes_at_balks([likely[0], (bob, at_share), (cy, over)]), [0, 20, 0, 16])
}

fn every_declaration() -> List<Goods> {
  List.filled_by(7 * 7 * 7 * 7, n => {
    Goods { salt: n % 7, sponges: n / 7 % 7, wool: n / 49 % 7, pots: n / 343 }
  })
}

// A bridge changes no goods, so these routes stand for the shorter ones too.
test "it believes of an unopened bag just what some packing would leave, which is never nothing" {
  roads = [each(Road.all), each(Road.all), each(Road.all)]
  var bot = Bot(0, 4, 1), possible = every_declaration().filter(goods => goods.size() == 6)
  for road in roads {
    bot.learn([:crossed(road)])
    for edit goods in possible {
      if road is :ford { goods.salt -= goods.salt.ceil_div(4) }
      if road is :climb { goods.pots -= goods.pots.ceil_div(4) }
    }
  }

  believed = every_declaration().filter(goods => bot.could_hold(ann, goods))
  expect Set.of(believed) == Set.of(possible)
  expect not believed.has(Goods {})
}

// Plays a journey among computer traders alone. The game fails if it's given an illegal move.
fn roads_taken(size: Size, edit rng: Rng) -> List<Road> {
  var news = News(), bots = List.filled_by(size, seat => Bot(seat, size, rng.next()))
  var game = Game(List.filled(size, Goods { wool: 6 }), road.draw_route(edit rng), edit news)
  loop {
    (turn, heard) = (game.turn, replace(edit news, News()))
    for edit bot in bots {
      for event in heard.heard_by(bot.seat) {
        if bot.hear(event) is some(move) { game.play(bot.seat, move, edit news) }
      }
    }

    if game.turn == turn { return bots[0].roads }
  }
}

test "among themselves, they take the ford at about 16 crossings in 100" {
  set_time_limit(120s)
  var rng = random.new(1), roads = List<Road>()
  for journey in 0..2000 { roads.append(roads_taken(4 + journey % 4, edit rng)) }
  expect roads.size == 8000
  expect has_odds(roads.count(road => road is :ford), roads.size, 16, 100)
}
