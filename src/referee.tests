// Plays random games, and checks all that's announced against a referee who follows README.md's
// rules with a heap of single items. It shares no logic with the game.
import random
import ./bag { Goods }
import ./game { Game }
import ./news { Event, Move, News }
import ./road { Fork, Road }

data Item { kind: Int, pounds: Int, water: Int = 0 }

// An item's kind is its position among salt, sponge, wool and pot.
const salt = 0
const pot = 3
const dry_pounds = [4, 1, 2, 3]
const water_when_soaked = [0, 4, 2, 0]

fn Item.weight(self) -> Int { @pounds + @water }

fn Item.price(self) -> Int { [12, 7, 8 - 2 * @water, 8][@kind] }

fn counts(goods: Goods) -> List<Int> { [goods.salt, goods.sponges, goods.wool, goods.pots] }

fn counts_in(heap: [Item]) -> List<Int> {
  List.filled_by(4, kind => heap.count(item => item.kind == kind))
}

fn heap_of(goods: Goods) -> List<Item> {
  var heap = List<Item>()
  for kind, count in counts(goods) { heap.grow_by(count, Item { kind, pounds: dry_pounds[kind] }) }
  heap
}

fn lose_a_quarter(edit heap: List<Item>, kind: Int) {
  for _ in 0..heap.count(item => item.kind == kind).ceil_div(4) {
    _ = heap.remove(heap.find_where(item => item.kind == kind) else panic("it was counted"))
  }
}

data Referee {
  heaps: List<List<Item>>,
  purses: List<Int>,
  route: List<Fork>,
  moves: List<Move?>,  // each trader's latest in this turn
  declarations: List<Move?> = [],
  road_votes: List<Move?> = [],
  road: Road = :ford,
  opened: List<Int> = [],
  forks_crossed: Int = 0,
  has_sold: Bool = false,
}

fn Referee.load(self) -> Int { @heaps.sum(heap => heap.sum(item => item.weight())) }

fn Referee.share(self) -> Int {
  fork = @route[@forks_crossed]
  [fork.ford, fork.bridge, fork.climb][Int(@road)]
}

// The seats in order, starting with the driver's.
fn Referee.round(self) -> List<Int> {
  List.filled_by(@heaps.size, step => (@forks_crossed + step) % @heaps.size)
}

// Going round the table, a vote takes the lead only if it has more support than the leader.
fn Referee.elect(self) -> Move? {
  var leader: Move? = none, most = 0
  for seat in @round() {
    vote = @moves[seat] else continue
    support = @moves.count(move => move == vote)
    if support > most { (leader, most) = (vote, support) }
  }

  leader
}

fn Referee.open(edit self, seat: Int) {
  is_true =
    @declarations[seat] is some(:declare(goods)) and counts(goods) == counts_in(@heaps[seat])
  for voter in 0..@moves.size {
    if @moves[voter] == :open(seat) {
      (payer, payee) = if is_true { (voter, seat) } else { (seat, voter) }
      @purses[payer] -= 2
      @purses[payee] += 2
    }
  }

  share = @share()
  edit heap = @heaps[seat]
  heap.sort_by(item => (item.weight(), -item.price()))
  while heap.sum(item => item.weight()) > share { _ = heap.pop() }
}

fn Referee.cross(edit self) {
  for seat in 0..@heaps.size {
    if @road is :ford { lose_a_quarter(edit @heaps[seat], salt) }
    if @road is :climb { lose_a_quarter(edit @heaps[seat], pot) }
    if @road is :bridge and @road_votes[seat] == :vote(:bridge) {
      @purses[seat] -= @route[@forks_crossed].toll
    }

    for edit item in @heaps[seat] {
      full = water_when_soaked[item.kind]
      item.water = match @road {
        :ford => full
        :bridge => max(item.water - full / 2, 0)
        :climb => 0
      }
    }
  }

  @forks_crossed += 1
}

fn Referee.hear(edit self, event: Event) {
  match event {
    :weighed(pounds) => expect pounds == @load()
    :own_bag(bag) => expect counts(bag.goods) == counts_in(@heaps[0])
    :asked_for_road => @declarations = @moves
    :road_chosen(road, _) => {
      expect (@elect() else :vote(:ford)) == :vote(road)
      @opened = []
      @road = road
      @road_votes = @moves
    }
    :balked(road, load, limit) => {
      expect (road, load, limit) == (@road, @load(), @share() * @heaps.size)
      expect load > limit
    }
    :opened(opening) => {
      seat = opening.suspect.seat
      unopened = @round().filter(other => not @opened.has(other))
      expect (@elect() else :open(unopened[0])) == :open(seat)
      @opened.push(seat)
      expect counts(opening.bag.goods) == counts_in(@heaps[seat])
      @open(seat)
    }
    :crossed(road) => {
      expect road == @road and @load() <= @share() * @heaps.size
      @cross()
    }
    :sold(sales, _) => {
      expect @forks_crossed == 4 and sales.size == @heaps.size
      for seat, sale in sales {
        expect sale.total == @heaps[seat].sum(item => item.price()) + @purses[seat]
      }

      @has_sold = true
    }
    else => {}
  }
}

// Returns a move of the kind that the game wants, which may be for a bag that's already open.
fn random_move(game: Game, seat: Int, edit rng: random.Rng) -> Move {
  match game.phase {
    :packing => :pack(bag.draw_goods(edit rng))
    :declaring if rng.below(2) == 0 => :declare(game.donkey.bags[seat].goods)
    :declaring => :declare(bag.draw_goods(edit rng))
    :choosing => :vote(Road.all[rng.below(3)])
    :balking(_) | :over => :open(rng.below(game.donkey.bags.size))
  }
}

test "a referee agrees with every weight, balk, opening and payment" (seed: u64) {
  var rng = random.new(seed), news = News()
  size = rng.between(4, 7)
  spare_bags = List.filled_by(size, _ => bag.draw_goods(edit rng))
  route = road.draw_route(edit rng)
  no_moves: List<Move?> = List.filled(size, none)
  heaps = spare_bags.map(goods => heap_of(goods))
  var referee = Referee { heaps, purses: List.filled(size, 0), route, moves: no_moves }
  var game = Game(spare_bags, route, edit news)

  while game.phase is not :over {
    news = News()
    turn = game.turn
    seat = rng.below(size)
    match rng.below(100) {
      0 => game.leave(seat, edit news)
      1..=8 => game.time_out(edit news)
      else => {
        move = random_move(game, seat, edit rng)
        game.play(seat, move, edit news) catch :already_opened { continue }
        referee.moves[seat] = move
        if move is :pack(goods) { referee.heaps[seat] = heap_of(goods) }
      }
    }

    heard = news.heard_by(0)
    load = referee.load()
    for event in heard { referee.hear(event) }
    if game.turn > 0 and referee.load() != load { expect heard.has(:weighed(referee.load())) }
    if game.turn != turn { referee.moves = no_moves }

    // There's one turn to pack. At each fork there are two, and at most one for each bag.
    expect game.turn <= 1 + 4 * (2 + size)
  }

  expect referee.has_sold
}

// Four salt and two sponges weigh the same as six pots, as long as nothing gets wet or broken.
test "until a bag is opened, others can't tell it from another of the same weight" (seed: u64) {
  var transcripts = List<List<Event>>()
  for secret in [Goods { salt: 4, sponges: 2 }, Goods { pots: 6 }] {
    var rng = random.new(seed), news = News(), seen = List<Event>()
    size = rng.between(4, 7)
    spare_bags = List.filled_by(size, _ => bag.draw_goods(edit rng))
    var game = Game(spare_bags, road.draw_route(edit rng), edit news)
    game.play(1, :pack(secret), edit news)
    while game.phase is not :over and game.phase is not :balking(_) {
      seat = rng.below(size)
      match game.phase {
        :packing => if seat != 1 { game.play(seat, :pack(bag.draw_goods(edit rng)), edit news) }
        :declaring => game.play(seat, :declare(bag.draw_goods(edit rng)), edit news)
        else => game.play(seat, :vote(:bridge), edit news)
      }

      seen.append(game.view(0))
    }

    transcripts.push(seen + news.heard_by(0).filter(event => event is not :sold(_, _)))
  }

  expect transcripts[0] == transcripts[1]
}
