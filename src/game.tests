import ./news { Event }

const easy = Fork { ford: 30, bridge: 30, climb: 30, toll: 3 }
const spare = Goods { wool: 3, pots: 3 }
const cargo = [Goods { salt: 6 }, Goods { sponges: 6 }, Goods { wool: 6 }, Goods { pots: 6 }]

fn unpacked(route: List<Fork>) -> Game {
  var news = News()
  Game([spare; 4], route, edit news)
}

// The traders make these moves in seat order. Returns the news of the last one.
fn Game.play_all(edit self, moves: List<Move>) -> News {
  var news = News()
  for seat, move in moves {
    news = News()
    @play(seat, move, edit news)
  }

  news
}

fn packed(route: List<Fork>) -> Game {
  var game = unpacked(route)
  _ = game.play_all(cargo.map(goods => Move.pack(goods)))
  game
}

// Everyone declares the truth, and then votes.
fn Game.vote_all(edit self, roads: List<Road>) -> News {
  _ = @play_all(@donkey.bags.map(bag => Move.declare(bag.goods)))
  @play_all(roads.map(road => Move.vote(road)))
}

fn Game.public_coins(self) -> List<Int> { @traders.map(trader => trader.public_coins) }

test "once all have packed, each hears the total weight and sees only their own bag" {
  var game = unpacked([easy])
  news = game.play_all(cargo.map(goods => Move.pack(goods)))
  expected: List<Event> = [
    :moved(3),
    :weighed(60),
    :fork_reached(1, easy, 0),
    :own_bag(Bag(cargo[1])),
    :asked_to_declare,
  ]
  expect news.heard_by(1) == expected
}

test "a bag holds exactly six items, and can't be repacked on the road" {
  var game = unpacked([easy]), news = News()
  expect game.play(0, :pack(Goods { salt: 5, wool: each(0, 2) }), edit news) fails :wrong_size
  expect game.play(0, :vote(:ford), edit news) fails :out_of_turn
  game = packed([easy])
  expect game.play(0, :pack(spare), edit news) fails :out_of_turn
}

test "a vote can be changed until the last one is in" {
  var game = packed([easy, easy])
  _ = game.vote_all([:ford, :ford, :ford])
  news = game.play_all([:vote(:climb), :vote(:climb), :vote(:ford), :vote(:bridge)])
  expect news.heard_by(0).has(:crossed(:climb))
}

test "only those who voted for the bridge pay, and only if it's taken" {
  var game = packed([easy, easy, easy])
  _ = game.vote_all([:bridge, :ford, :bridge, :climb])
  expect game.public_coins() == [-3, 0, -3, 0]

  // Seat 1 is driving now, and breaks the tie.
  news = game.vote_all([:bridge, :ford, :bridge, :ford])
  expect news.heard_by(0).has(:crossed(:ford))
  expect game.public_coins() == [-3, 0, -3, 0]
}

test "the market pays for what survived, less tolls" {
  var game = packed([easy, easy])
  _ = game.vote_all([:ford, :ford, :ford, :ford])
  news = game.vote_all([:bridge, :bridge, :bridge, :ford])
  some(:sold(sales, winners)) = news.heard_by(0).last() else panic("nothing was sold")
  expect sales.map(sale => sale.total) == [45, 39, 33, 48]
  expect winners == [3]
  expect game.phase is :over
}

// The 60 pounds of `cargo` are 4 too many for the climb, and exactly the bridge's limit.
const steep = Fork { ford: 30, bridge: 15, climb: 14, toll: 3 }

// Seat 0 hides its salt, the others tell the truth, and all vote to climb.
fn balking() -> Game {
  var game = packed([steep, easy])
  _ = game.play_all([spare, cargo[1], cargo[2], cargo[3]].map(goods => Move.declare(goods)))
  news = game.play_all(List.filled(4, Move.vote(:climb)))
  expect news.heard_by(0).has(:balked(:climb, 60, 56))
  game
}

fn Game.accuse(edit self, seats: List<Seat>) -> News {
  @play_all(seats.map(seat => Move.open(seat)))
}

test "a load that's exactly at the limit crosses" {
  var game = packed([steep, easy])
  expect game.vote_all(List.filled(4, Road.bridge)).heard_by(0).has(:crossed(:bridge))
}

test "a liar pays each accuser, and is cut down to a fair share" {
  var game = balking()
  heard = game.accuse([3, 0, 0, 1]).heard_by(2)
  expect game.public_coins() == [-4, 2, 2, 0]
  expect game.donkey.bags[0].goods == Goods { salt: 3 }
  expect heard.filter(event => event is :weighed(_)) == [:weighed(48), :weighed(42)]
  expect heard.has(:crossed(:climb))
}

test "opening an honest, light bag costs the accusers, and the donkey balks again" {
  var game = balking(), news = News()
  expect game.accuse([1, 1, 1, 0]).heard_by(0).has(:balked(:climb, 60, 56))
  expect game.public_coins() == [-2, 4, -2, 0]
  expect game.donkey.bags[1].goods == cargo[1]
  expect game.play(0, :open(1), edit news) fails :already_opened
}

test "a tied vote for a bag goes to the driver's choice" {
  var game = packed([easy, steep, easy])
  _ = game.vote_all(List.filled(4, Road.bridge))
  _ = game.vote_all(List.filled(4, Road.climb))

  // Seat 1 is driving now, and wants seat 3's bag.
  heard = game.accuse([2, 3, 2, 3]).heard_by(0)
  expect heard.any(event => event is :opened(opening) and opening.suspect.seat == 3)
}

test "those who voted for the bridge still pay after a balk" {
  var game = packed([Fork { ..steep, bridge: 14 }, easy])
  _ = game.vote_all([:ford, :bridge, :bridge, :climb])
  expect game.public_coins() == [0, 0, 0, 0]
  _ = game.accuse([0, 1, 2, 3])
  expect game.public_coins() == [0, -3, -3, 0]
}

test "when time runs out, the silent carry a spare bag and the donkey takes the ford" {
  var game = unpacked([easy]), news = News()
  game.play(1, :pack(cargo[1]), edit news)
  game.time_out(edit news)
  expect news.heard_by(0).has(:timed_out([0, 2, 3]))
  expect game.donkey.bags.map(bag => bag.goods) == [spare, cargo[1], spare, spare]

  for _ in 0..2 { game.time_out(edit news) }
  expect news.heard_by(0).has(:crossed(:ford))
  expect game.phase is :over
}

test "with no votes, bags are opened in turn from the driver's" {
  var game = packed([easy, Fork { ..easy, ford: 9 }]), news = News()
  for _ in 0..8 { game.time_out(edit news) }
  opened = news.heard_by(0).filter_map(event => {
    if event is :opened(opening) { opening.suspect.seat } else { none }
  })

  expect opened == [1, 2, 3, 0]
  expect game.phase is :over
}

test "declaring nothing is fined like a lie, whatever was declared at the last fork" {
  var game = packed([Fork { ..easy, toll: 0 }, steep]), news = News()
  _ = game.vote_all(List.filled(4, Road.bridge))
  game.time_out(edit news)
  _ = game.play_all(List.filled(4, Move.vote(:climb)))
  _ = game.accuse([0, 0, 0, 0])
  expect game.public_coins() == [-6, 2, 2, 2]
}

test "nobody waits for a trader who has left, who can't win" {
  var game = packed([easy]), news = News()
  _ = game.play_all(List.filled(3, Move.declare(spare)))
  game.leave(3, edit news)
  expect game.phase is :choosing

  news = game.play_all(List.filled(3, Move.vote(:ford)))
  some(:sold(sales, winners)) = news.heard_by(0).last() else panic("nothing was sold")
  expect sales.map(sale => sale.total) == [50, 44, 26, 48]  // The three who stayed were bluffing.
  expect winners == [0]
}

test "a lie that gets through earns 2 coins at market, and only the liar hears of it" {
  var game = packed([easy])
  _ = game.play_all([cargo[0], spare, cargo[2], cargo[3]].map(goods => Move.declare(goods)))
  news = game.play_all(List.filled(4, Move.vote(:climb)))
  for seat in 0..4 { expect news.heard_by(seat).has(:rewarded(2)) == (seat == 1) }

  some(:sold(sales, _)) = news.heard_by(0).last() else panic("nothing was sold")
  expect sales.map(sale => (sale.purse, sale.total)) == [(0, 72), (2, 44), (0, 48), (0, 32)]
}

test "a reward shows in my own purse, and nobody else can tell it from the truth" {
  // Seat 0 declares the same in both games, and its bag weighs the same.
  pots = Goods { pots: 6 }
  var seen = List<List<Event>>()
  for (secret, purse) in [(pots, -3), (Goods { salt: 4, sponges: 2 }, -1)] {
    var game = unpacked([easy, easy])
    _ = game.play_all([secret, pots, pots, pots].map(goods => Move.pack(goods)))
    _ = game.play_all(List.filled(4, Move.declare(pots)))
    news = game.play_all(List.filled(4, Move.vote(:bridge)))
    expect game.view(0).any(event => event is :standings(rows) and rows[0].known_coins == purse)
    seen.push(news.heard_by(1) + game.view(1))
  }

  expect seen[0] == seen[1]
}

test "a look doesn't crash, however large my purse and rewards" {
  var game = unpacked([easy])
  game.traders[0].public_coins = Int.max_value()
  game.traders[0].rewards = 2
  expect game.view(0)
    .any(event => event is :standings(rows) and rows[0].known_coins > Int.max_value())
}
