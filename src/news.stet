// What happens in a game, and who gets to hear of it.
import ./bag { Bag, Goods }
import ./donkey { Seat }
import ./road { Fork, Road }

pub type Move = pack(Goods) | declare(Goods) | vote(Road) | open(Seat)

// A bag that a vote may open, and what its owner declared at this fork. The declared goods
// are as wet as the real ones, so that they show what the bag would weigh if that were true.
pub data Suspect { seat: Seat, declared: Bag? }

// `coins` passed between the owner and each accuser: to the owner if honest, or else from them.
pub data Opening {
  suspect: Suspect,
  bag: Bag,
  was_honest: Bool,
  accusers: List<Seat>,
  coins: Int,
  thrown: Goods,
}

// A trader's result. A purse is all that they gained or lost on the road: tolls, fines and rewards.
pub data Sale { seat: Seat, bag: Bag, purse: i128, total: i128 }

// What one who looks may know of a trader. `known_coins` is as much of their purse as that, so it
// leaves out the rewards of anyone but the looker.
pub data Standing { known_coins: i128, declared: Goods?, is_awaited: Bool, has_left: Bool }

pub type Event =
  | asked_to_pack
  | asked_to_declare
  | asked_for_road
  | asked_for_bag(List<Suspect>, share: Int)
  | noted(Move)  // your own secret move
  | moved(Seat)  // someone else's first in this turn
  | declared(Seat, Goods)
  | redeclared(Seat, Goods)  // at the same fork
  | timed_out(late: List<Seat>)
  | standings(List<Standing>)  // one for each seat
  | weighed(pounds: Int)
  | own_bag(Bag)
  | fork_reached(number: Int, fork: Fork, driver: Seat)
  | road_chosen(Road, votes: List<Road?>)
  | balked(Road, load: Int, limit: Int)
  | bag_chosen(votes: List<Seat?>)
  | opened(Opening)
  | toll_paid(coins: Int, payers: List<Seat>)
  | crossed(Road)
  | rewarded(coins: Int)  // for your own bluff
  | sold(List<Sale>, winners: List<Seat>)

// Whether this listener may miss the event while they're behind. It's the only one that another
// trader can cause as often as they like.
pub fn Event.is_talk_to(self, listener: Seat) -> Bool {
  self is :redeclared(speaker, _) and speaker != listener
}

pub type Audience = everyone | only(Seat) | all_but(Seat)

pub spec fn is_among(listener: Int, audience: Audience) -> Bool {
  if audience is :only(seat) { return listener == seat }
  not (audience is :all_but(seat) and listener == seat)
}

pub type News { items: List<(Audience, Event)> = [] }

pub fn News.new() -> News { News {} }

// Only `Game.tell` calls this, so that every event meets its claims.
pub fn News.add(edit self, audience: Audience, take event: Event) {
  claim @items == old @items + [(audience, event)]

  @items.push((audience, event))
}

fn Audience.has(self, listener: Seat) -> Bool {
  claim result == is_among(listener, self)

  match self {
    :everyone => true
    :only(seat) => seat == listener
    :all_but(seat) => seat != listener
  }
}

pub fn News.heard_by(self, seat: Seat) -> List<Event> {
  claim every event in result {
    any item in @items { item.1 == event and is_among(seat, item.0) }
  }

  claim every item in @items {
    if is_among(seat, item.0) { result.has(item.1) }
  }

  @items.filter_map(((audience, event)) => if audience.has(seat) { event } else { none })
}
