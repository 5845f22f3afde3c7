// A referee who follows README.md and NOTES.md with a heap of single items, and works out all that
// each seat should hear or see. It shares no logic with the game, so a game that tells anyone more,
// less or something else disagrees with it.
import random
import ./bag { Bag, Goods, Wetness }
import ./game { Game }
import ./news { Event, Move, News, Opening, Sale, Standing, Suspect }
import ./road { Fork, Road }

data Item { kind: Int, pounds: Int, water: Int = 0 }

// An item's kind is its position among salt, sponge, wool and pot.
const salt = 0
const pot = 3
const dry_pounds = [4, 1, 2, 3]
const water_when_soaked = [0, 4, 2, 0]

fn Item.weight(self) -> Int { @pounds + @water }

fn Item.price(self) -> Int { [12, 7, 8 - 2 * @water, 8][@kind] }

fn goods_in(heap: [Item]) -> Goods {
  counts = List.filled_by(4, kind => heap.count(item => item.kind == kind))
  Goods { salt: counts[0], sponges: counts[1], wool: counts[2], pots: counts[3] }
}

fn heap_of(goods: Goods) -> List<Item> {
  var heap = List<Item>()
  for kind, count in [goods.salt, goods.sponges, goods.wool, goods.pots] {
    heap.grow_by(count, Item { kind, pounds: dry_pounds[kind] })
  }

  heap
}

fn lose_a_quarter(edit heap: List<Item>, kind: Int) {
  for _ in 0..heap.count(item => item.kind == kind).ceil_div(4) {
    _ = heap.remove(heap.find_where(item => item.kind == kind) else panic("it was counted"))
  }
}

fn wear(edit heap: List<Item>, road: Road) {
  if road is :ford { lose_a_quarter(edit heap, salt) }
  if road is :climb { lose_a_quarter(edit heap, pot) }
}

data Player {
  seat: Size,
  heap: List<Item>,
  public_coins: Int = 0,
  bluffs: Int = 0,  // those that got through
  has_left: Bool = false,
  move: Move? = none,       // the latest in this turn
  declared: Goods? = none,  // at this fork
  is_bluffing: Bool = false,
  road_vote: Road? = none,
  first_declared: Goods? = none,
  was_ever_opened: Bool = false,
  heard: List<Event> = [],
}

fn Player.purse(self) -> Int { @public_coins + 2 * @bluffs }

fn Player.is_awaited(self) -> Bool { @move is none and not @has_left }

pub type Want = packs | declarations | road_votes | bag_votes | nothing

pub type Referee {
  players: List<Player>,
  route: List<Fork>,
  pub readonly want: Want = :packs,
  pub readonly turns: Int = 0,
  road: Road = :ford,
  opened: List<Size> = [],  // at this fork
  wetness: Int = 0,
  forks_crossed: Int = 0,
  roads_taken: List<Road> = [],
}

pub fn Referee.new(spare_bags: [Goods], route: List<Fork>) -> Referee {
  players = List.filled_by(spare_bags.size, seat => {
    Player { seat, heap: heap_of(spare_bags[seat]), heard: [:asked_to_pack] }
  })

  Referee { players, route }
}

pub fn Referee.goods(self, seat: Size) -> Goods { goods_in(@players[seat].heap) }

fn Referee.as_bag(self, goods: Goods) -> Bag { Bag(goods, Wetness.all[@wetness]) }

fn Referee.load(self) -> Int {
  @players.sum(player => player.heap.sum(item => item.weight()))
}

fn Referee.share(self) -> Int {
  fork = @route[@forks_crossed]
  [fork.ford, fork.bridge, fork.climb][Int(@road)]
}

fn Referee.seats(self, test: fn(Player) -> Bool) -> List<Size> {
  @players.filter(test).map(player => player.seat)
}

// The seats in order, starting with the driver's.
fn Referee.round(self) -> List<Size> {
  List.filled_by(@players.size, step => Size((@forks_crossed + step) % @players.size))
}

// Going round the table, a vote takes the lead only if it has more support than the leader.
fn Referee.elect(self) -> Move? {
  var leader: Move? = none, most = 0
  for seat in @round() {
    vote = @players[seat].move else continue
    support = @players.count(player => player.move == vote)
    if support > most { (leader, most) = (vote, support) }
  }

  leader
}

fn Referee.suspect(self, seat: Size) -> Suspect {
  Suspect { seat, declared: @players[seat].declared.map(goods => @as_bag(goods)) }
}

fn Referee.signpost(self) -> Event {
  :fork_reached(@forks_crossed + 1, @route[@forks_crossed], @round()[0])
}

fn Referee.balk(self) -> List<Event> {
  suspects = @seats(player => not @opened.has(player.seat)).map(seat => @suspect(seat))
  [:balked(@road, @load(), @share() * @players.size), :asked_for_bag(suspects, @share())]
}

fn Referee.tell_all(edit self, events: List<Event>) {
  for edit player in @players { player.heard.extend(events) }
}

// Returns what this seat should have heard since it was last asked.
pub fn Referee.take_heard(edit self, seat: Size) -> List<Event> {
  replace(edit @players[seat].heard, [])
}

// What this seat should see by looking, before the market.
pub fn Referee.view(self, seat: Size) -> List<Event> {
  road_so_far: List<Event> = if @want is :packs {
    []
  } else {
    [@signpost(), :weighed(@load()), :own_bag(@as_bag(@goods(seat)))]
  }

  standings = @players.map(player => {
    Player { declared, has_left, .. } = player
    known_coins = if player.seat == seat { player.purse() } else { player.public_coins }
    Standing { known_coins, declared, has_left, is_awaited: player.is_awaited() }
  })

  own_move: List<Event> = if @players[seat].move is some(move) { [:noted(move)] } else { [] }
  question: List<Event> = match @want {
    :packs => [:asked_to_pack]
    :declarations => [:asked_to_declare]
    :road_votes => [:asked_for_road]
    :bag_votes => @balk()
    :nothing => panic("nobody looks at a finished game")
  }

  road_so_far + [Event.standings(standings)] + own_move + question
}

pub fn Referee.allows(self, move: Move) -> Bool {
  match move {
    :pack(goods) => @want is :packs and heap_of(goods).size == 6
    :declare(_) => @want is :declarations
    :vote(_) => @want is :road_votes
    :open(seat) => @want is :bag_votes and not @opened.has(seat)
  }
}

pub fn Referee.has_balked_again(self) -> Bool { @want is :bag_votes and not @opened.is_empty() }

pub fn Referee.play(edit self, seat: Size, move: Move) {
  is_first = @players[seat].move is none
  @players[seat].move = move
  if move is :pack(goods) { @players[seat].heap = heap_of(goods) }
  if move is :declare(goods) {
    @players[seat].is_bluffing =
      heap_of(goods).map(item => item.kind) != @players[seat].heap.map(item => item.kind).sorted()
    if @forks_crossed == 0 { @players[seat].first_declared = goods }
    match replace(edit @players[seat].declared, goods) {
      none => @tell_all([:declared(seat, goods)])
      some(_) => @tell_all([:redeclared(seat, goods)])
    }
  } else {
    for edit player in @players {
      if player.seat == seat { player.heard.push(:noted(move)) }
      if player.seat != seat and is_first { player.heard.push(:moved(seat)) }
    }
  }

  if not @players.any(player => player.is_awaited()) { @end_turn() }
}

pub fn Referee.leave(edit self, seat: Size) {
  @players[seat].has_left = true
  if not @players.any(player => player.is_awaited()) { @end_turn() }
}

pub fn Referee.time_out(edit self) {
  @tell_all([:timed_out(@seats(player => player.is_awaited()))])
  @end_turn()
}

fn Referee.end_turn(edit self) {
  match @want {
    :packs => @weigh_and_go_on()
    :declarations => {
      @want = :road_votes
      @tell_all([:asked_for_road])
    }
    :road_votes => {
      @road = if @elect() is some(:vote(road)) { road } else { :ford }
      for edit player in @players {
        player.road_vote = if player.move is some(:vote(road)) { road } else { none }
      }

      @tell_all([:road_chosen(@road, @players.map(player => player.road_vote))])
      @balk_or_cross()
    }
    :bag_votes => {
      unopened = @round().filter(seat => not @opened.has(seat))
      votes = @players.map(player => if player.move is some(:open(seat)) { seat } else { none })
      @tell_all([:bag_chosen(votes)])
      @open(if @elect() is some(:open(seat)) { seat } else { unopened[0] })
      @balk_or_cross()
    }
    :nothing => panic("nobody moves in a finished game")
  }

  for edit player in @players { player.move = none }
  @turns += 1
}

fn Referee.open(edit self, seat: Size) {
  bag = @as_bag(@goods(seat))
  was_honest = @players[seat].declared == bag.goods
  accusers = @seats(player => player.move == :open(seat) and player.seat != seat)
  for accuser in accusers {
    (payer, payee) = if was_honest { (accuser, seat) } else { (seat, accuser) }
    @players[payer].public_coins -= 2
    @players[payee].public_coins += 2
  }

  share = @share()
  var ditch = List<Item>()
  edit heap = @players[seat].heap
  heap.sort_by(item => (item.weight(), -item.price()))
  while heap.sum(item => item.weight()) > share { ditch.push(heap.remove(heap.size - 1)) }

  @opened.push(seat)
  @players[seat].is_bluffing = false
  @players[seat].was_ever_opened = true
  suspect = @suspect(seat)
  opening = Opening { suspect, bag, was_honest, accusers, coins: 2, thrown: goods_in(ditch) }
  @tell_all([:opened(opening), :weighed(@load())])
}

fn Referee.weather(edit self) {
  @wetness = [2, max(@wetness - 1, 0), 0][Int(@road)]
  @roads_taken.push(@road)
  for edit player in @players {
    wear(edit player.heap, @road)
    for edit item in player.heap { item.water = water_when_soaked[item.kind] * @wetness / 2 }
  }
}

fn Referee.balk_or_cross(edit self) {
  if @load() > @share() * @players.size {
    @want = :bag_votes
    return @tell_all(@balk())
  }

  if @road is :bridge {
    toll = @route[@forks_crossed].toll
    payers = @seats(player => player.road_vote == :bridge)
    for seat in payers { @players[seat].public_coins -= toll }
    @tell_all([:toll_paid(toll, payers)])
  }

  @weather()
  @forks_crossed += 1
  @tell_all([:crossed(@road)])
  @weigh_and_go_on()
}

fn Referee.weigh_and_go_on(edit self) {
  @tell_all([:weighed(@load())])
  for edit player in @players {
    if replace(edit player.is_bluffing, false) {
      player.bluffs += 1
      player.heard.push(:rewarded(2))
    }
  }

  if @forks_crossed == 4 { return @sell() }

  @want = :declarations
  @opened = []
  for seat in 0..@players.size {
    @players[seat].declared = none
    events: List<Event> = [@signpost(), :own_bag(@as_bag(@goods(seat))), :asked_to_declare]
    @players[seat].heard.append(events)
  }
}

fn Referee.sell(edit self) {
  @want = :nothing
  sales = @players.map(player => {
    Player { seat, heap, .. } = player
    purse = player.purse()
    Sale { seat, bag: @as_bag(goods_in(heap)), purse, total: heap.sum(it => it.price()) + purse }
  })

  present = @seats(player => not player.has_left)
  winners = present.filter(seat => present.all(other => sales[other].total <= sales[seat].total))
  @tell_all([:sold(sales, winners)])
}

fn Referee.worn(self, packed: Goods) -> Goods {
  var heap = heap_of(packed)
  for road in @roads_taken { wear(edit heap, road) }
  goods_in(heap)
}

fn Referee.worth_to(self, seat: Size, road: Road) -> Int {
  var trial = Referee { ..self, road }
  if trial.load() > trial.share() * @players.size { trial.open(seat) }
  trial.weather()
  toll = if road is :bridge { @route[@forks_crossed].toll } else { 0 }
  trial.players[seat].heap.sum(item => item.price()) - toll
}

fn Referee.is_caught_out(self, player: Player) -> Bool {
  declared = player.declared else return true
  if player.was_ever_opened { return declared != goods_in(player.heap) }
  not List
    .filled_by(49, n => Goods { ..declared, salt: n / 7, pots: n % 7 })
    .any(packed => heap_of(packed).size == 6 and @worn(packed) == declared)
}

fn Referee.bags_for_a_bot(self, seat: Size) -> List<Size> {
  others = @players.filter(player => player.seat != seat and not @opened.has(player.seat))
  var picks = others.filter(player => @is_caught_out(player))
  if picks.is_empty() {
    picks = others.filter(player => {
      not player.was_ever_opened or player.heap.sum(item => item.weight()) > @share()
    })
  }

  if picks.is_empty() { [seat] } else { picks.map(player => player.seat) }
}

fn could_be_drawn(goods: Goods) -> Bool { heap_of(goods).size == 6 and 2 <= goods.salt <= 4 }

// Whether a computer trader in this seat could make this move, with some luck.
pub fn Referee.suits_a_bot(self, seat: Size, move: Move) -> Bool {
  player = @players[seat]
  match move {
    :pack(goods) => could_be_drawn(goods)
    :declare(goods) if player.was_ever_opened => goods == @goods(seat)
    :declare(goods) => if player.first_declared is some(first) {
      goods == @worn(first)
    } else {
      is_lighter = heap_of(goods).sum(item => item.pounds) < player.heap.sum(item => item.pounds)
      goods == @goods(seat) or (could_be_drawn(goods) and is_lighter)
    }
    :vote(road) => road == Road.all.sorted_by(other => -@worth_to(seat, other))[0]
    :open(owner) => @bags_for_a_bot(seat).has(owner)
  }
}

// This is usually of the kind that's wanted, though it may be for a bag that's already open.
pub fn Referee.random_move(self, seat: Size, edit rng: random.Rng) -> Move {
  match if rng.below(10) == 0 { Want.all[rng.below(Want.all.size)] } else { @want } {
    :packs => :pack(bag.draw_goods(edit rng))
    :declarations if rng.below(2) == 0 => :declare(@goods(seat))
    :declarations => :declare(bag.draw_goods(edit rng))
    :road_votes => :vote(Road.all[rng.below(3)])
    :bag_votes => :open(rng.below(@players.size))
    :nothing => :pack(Goods { salt: rng.below(7), wool: rng.below(7) })
  }
}

test "a referee agrees with all that each seat hears and sees, at every step" (seed: u64) {
  var rng = random.new(seed), news = News()
  size = rng.between(4, 7)
  spare_bags = List.filled_by(size, _ => bag.draw_goods(edit rng))
  route = road.draw_route(edit rng)
  var referee = Referee(spare_bags, route), game = Game(spare_bags, route, edit news)
  loop {
    for seat in 0..size { expect news.heard_by(seat) == referee.take_heard(seat) }
    expect (game.turn, game.phase is :over) == (referee.turns, referee.want is :nothing)
    if game.phase is :over { break }

    for seat in 0..size { expect game.view(seat) == referee.view(seat) }
    news = News()
    seat = rng.below(size)
    match rng.below(100) {
      0 => {
        game.leave(seat, edit news)
        referee.leave(seat)
      }
      1..=8 => {
        game.time_out(edit news)
        referee.time_out()
      }
      else => {
        move = referee.random_move(seat, edit rng)
        if referee.allows(move) {
          game.play(seat, move, edit news)
          referee.play(seat, move)
        } else {
          expect game.play(seat, move, edit news) fails _
        }
      }
    }

    // There's one turn to pack. At each fork there are two, and at most one for each bag.
    expect game.turn <= 1 + 4 * (2 + size)
  }
}

// Four salt and two sponges weigh the same as six pots, as long as nothing gets wet or broken.
test "until a bag is opened, others can't tell it from another of the same weight" (seed: u64) {
  var transcripts = List<List<Event>>()
  for secret in [Goods { salt: 4, sponges: 2 }, Goods { pots: 6 }] {
    var rng = random.new(seed), news = News(), seen = List<Event>()
    size = rng.between(4, 7)
    spare_bags = List.filled_by(size, _ => bag.draw_goods(edit rng))
    var game = Game(spare_bags, road.draw_route(edit rng), edit news)
    game.play(1, :pack(secret), edit news)
    while game.phase is not :over and game.phase is not :balking(_) {
      seat = rng.below(size)
      match game.phase {
        :packing => if seat != 1 { game.play(seat, :pack(bag.draw_goods(edit rng)), edit news) }
        :declaring => game.play(seat, :declare(bag.draw_goods(edit rng)), edit news)
        else => game.play(seat, :vote(:bridge), edit news)
      }

      seen.append(game.view(0))
    }

    transcripts.push(seen + news.heard_by(0).filter(event => event is not :sold(_, _)))
  }

  expect transcripts[0] == transcripts[1]
}
