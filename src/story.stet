// Puts events into words. A line that asks for a move begins with "> ".
import unicode
import ./bag { Bag, Good, Goods, Wetness, bag_size, true_weight }
import ./donkey { Seat }
import ./news { Event, Move, Opening, Sale, Standing, Suspect }
import ./road { Fork, Road, fork_count }

// `names` has one for each seat. The result may be several lines.
pub fn tell(event: Event, names: [Text]) -> Text {
  claim if event is :weighed(pounds) { result == "The scale says {pounds} lb." }
  claim if event is :balked(_, load, _) {
    result.starts_with("THE DONKEY BALKS! It carries {load} lb,")
  }

  match event {
    :asked_to_pack => "{price_list()}\n> Pack {bag_size} items in secret, as in: {pack_example}"
    :asked_to_declare =>
      "> Declare your cargo, true or not: declare 2 salt 4 wool, or declare truth"
    :asked_for_road => "> Vote for a road: vote ford, vote bridge or vote climb"
    :asked_for_bag(suspects, share) => suspect_list(suspects, share, names)
    :noted(move) => own_move(move, names)
    :moved(seat) => "{names[seat]} has decided."
    :declared(seat, goods) | :redeclared(seat, goods) => "{names[seat]} declares {items(goods)}."
    :timed_out(late) => "Time is up for {name_list(late, names)}."
    :standings(standings) => standing_list(standings, names)
    :weighed(pounds) => "The scale says {pounds} lb."
    :own_bag(bag) => "Your bag: {contents(bag)}, worth {coins(bag.value())}."
    :fork_reached(number, fork, driver) => signpost(number, fork, names[driver], names.size)
    :road_chosen(road, votes) => {
      "{tally(votes.map(vote => vote.map(it => it.name)), names)} It's the {road.name}."
    }
    :balked(road, load, limit) => {
      "THE DONKEY BALKS! It carries {load} lb, and the limit for the {road.name} is {limit} lb."
    }
    :bag_chosen(votes) => tally(votes.map(vote => vote.map(seat => "{names[seat]}'s bag")), names)
    :opened(opening) => search(opening, names)
    :toll_paid(toll, payers) => "The keeper takes {from_each(toll, payers, names)}."
    :crossed(road) => crossing(road)
    :rewarded(amount) => "Your bluff earns {coins(amount)}."
    :sold(sales, winners) => market(sales, winners, names)
  }
}

const pack_example = "pack 2 salt 1 sponge 2 wool 1 pot"

table crossing(road: Road) -> Str {
  :ford   => "The donkey wades in up to its ears. Every bag is soaked, and any salt runs thin."
  :bridge => "The donkey clops over the planks, and the breeze airs the bags."
  :climb  => "The donkey lurches uphill in the sun. Every bag is dry, and any pots take a knock."
}

pub fn time_left(time: Duration) -> Text { "  You have {time.seconds().with_noun("second")}." }

fn coins(count: Int) -> Text { count.with_noun("coin") }

fn items(goods: Goods) -> Text {
  parts = Good.all
    .filter(good => goods.count(good) > 0)
    .map(good => { goods.count(good).with_noun(good.one, good.name) })
  if parts.is_empty() { "an empty bag" } else { parts.join(", ") }
}

fn contents(bag: Bag) -> Text {
  claim result.ends_with(", {true_weight(bag)} lb)")

  "{items(bag.goods)} ({bag.wetness.name}, {bag.weight()} lb)"
}

fn name_list(seats: [Seat], names: [Text]) -> Text { seats.map(seat => names[seat]).join(", ") }

fn from_each(amount: Int, seats: [Seat], names: [Text]) -> Text {
  "{coins(amount)} from {if seats.size > 1 { "each of " } else { "" }}{name_list(seats, names)}"
}

fn columns(rows: [List<Text>]) -> Text {
  unicode.format_table(rows, []).lines().map(line => "  {line}").join("\n")
}

pub fn price_list() -> Text {
  var rows: List<List<Text>> = [["item", "lb dry/damp/soaked", "coins dry/damp/soaked"]]
  for good in Good.all {
    weights = Wetness.all.map(wetness => "{good.weight(wetness)}").join("/")
    values = Wetness.all.map(wetness => "{good.value(wetness)}").join("/")
    rows.push([good.one, weights, values])
  }

  columns(rows)
}

fn own_move(move: Move, names: [Text]) -> Text {
  match move {
    :pack(goods) => "You pack {items(goods)}."
    :declare(goods) => "You declare {items(goods)}."
    :vote(road) => "You vote for the {road.name}."
    :open(seat) => "You vote to open {names[seat]}'s bag."
  }
}

fn signpost(number: Int, fork: Fork, driver: Str, bag_count: Size) -> Text {
  rows = Road.all.map(road => {
    effect = match road {
      :ford => "soaks the bags, and dissolves salt"
      :bridge => "dries them a little, and costs its voters {coins(fork.toll)} each"
      :climb => "dries them fully, and breaks pots"
    }

    row: List<Text> = [road.name, "limit {fork.limit(road, bag_count)} lb", effect]
    row
  })

  "\n=== Fork {number} of {fork_count}: {driver} drives, and breaks ties ===\n{columns(rows)}"
}

// `votes` has each seat's choice, in words.
fn tally(votes: [Text?], names: [Text]) -> Text {
  var backers = Map<Text, List<Seat>>()
  for seat, vote in votes {
    if vote is some(choice) { backers.get_or_insert(choice, []).push(seat) }
  }

  if backers.is_empty() { return "Nobody voted." }
  "Votes: {backers.map((choice, seats) => "{choice} ({name_list(seats, names)})").join(", ")}."
}

fn standing_list(standings: [Standing], names: [Text]) -> Text {
  var rows: List<List<Text>> = [["trader", "purse", "turn", "declared"]]
  for seat, Standing { known_coins, declared, is_awaited, has_left } in standings {
    state = if has_left { "gone" } else if is_awaited { "thinking" } else { "decided" }
    rows.push([names[seat], "{known_coins}", state, declared.map(goods => items(goods)) else "-"])
  }

  columns(rows)
}

fn suspect_list(suspects: [Suspect], share: Int, names: [Text]) -> Text {
  rows = suspects.map(suspect => {
    story = match suspect.declared {
      some(bag) => "declared {contents(bag)}"
      none => "made no declaration"
    }

    row: List<Text> = [names[suspect.seat], story]
    row
  })

  "{columns(rows)}\n> Vote for a bag to open and cut down to {share} lb: open NAME"
}

fn search(opening: Opening, names: [Text]) -> Text {
  Opening { suspect, bag, was_honest, accusers, coins: amount, thrown } = opening
  owner = names[suspect.seat]
  verdict = match suspect.declared {
    some(declared) => if was_honest {
      "told the truth"
    } else {
      "LIED (declaring {items(declared.goods)})"
    }
    none => "made no declaration"
  }

  payment = if accusers.is_empty() {
    ""
  } else if was_honest {
    ", and takes {from_each(amount, accusers, names)}"
  } else {
    ", and pays {coins(amount)} to each accuser: {name_list(accusers, names)}"
  }

  loss = if thrown.size() == 0 {
    "The bag is within its share, so nothing is thrown out."
  } else {
    "Into the ditch: {items(thrown)}."
  }

  "{owner}'s bag is opened: {contents(bag)}.\n{owner} {verdict}{payment}.\n{loss}"
}

fn market(sales: [Sale], winners: [Seat], names: [Text]) -> Text {
  var rows: List<List<Text>> = [["trader", "sold", "purse", "total", "bag"]]
  for sale in sales.sorted_by(sale => -sale.total) {
    Sale { seat, bag, purse, total } = sale
    rows.push([names[seat], "{bag.value()}", "{purse}", "{total}", contents(bag)])
  }

  title = if winners.size == 1 { "The winner" } else { "Sharing the win" }
  "\n=== The market ===\n{columns(rows)}\n{title}: {name_list(winners, names)}."
}
