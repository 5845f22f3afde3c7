// What a newcomer needs to read.
import ./bag { bag_size }
import ./game { fine, max_traders, min_traders, reward }
import ./road { fork_count }
import ./story

pub const welcome = """
  Welcome to Salt and Sponges. Take a seat by typing: join NAME
  To learn the game, type: rules. To see all that you can type: help
  """

pub const commands = """
  join NAME [CARAVAN]    take a seat; friends name the same caravan, or none
  hire [N]               add 1 to 6 computer traders, between journeys
  dismiss NAME           send a computer trader away
  start                  set out, once everyone is here
  pack 2 salt 4 wool     fill your bag, in secret
  declare 1 pot 5 wool   say what's in it (or: declare truth, declare empty)
  vote ford              choose a road: ford, bridge or climb
  open NAME              when the donkey balks, choose a bag
  say SOMETHING          tell the caravan anything you like
  look                   see where things stand, and what's wanted of you
  rules, help, quit
  """

pub fn rules() -> Text {
  """
    {min_traders} to {max_traders} traders share one donkey. Each packs {bag_size} items in secret:
    {story.price_list()}
    At each of {fork_count} forks, you declare your cargo, true or not, and vote for a road.
      ford    soaks every bag, and dissolves a quarter of its salt for good
      bridge  dries every bag by one step, and those who voted for it pay a toll
      climb   dries every bag fully, and breaks a quarter of its pots
    Losses round up. Everyone hears the total weight, but sees only their own bag.
    If the load is over the chosen road's limit, the donkey balks, and a vote opens
    one bag. Its heaviest items are thrown out until it's within an equal share of
    the limit. If its owner declared it exactly, each accuser pays them {fine} coins.
    If not, they pay each accuser {fine}. This goes on until the load is light enough.
    A declaration is the whole bag, so leaving something out is fined as a lie.
    A lie earns you {reward} coins as the donkey crosses, unless your bag was opened at
    that fork. Silence earns nothing. Others don't see these coins until market.
    The market buys whatever survived, and the richest trader wins.
    """
}

test "the rules fit a narrow terminal" {
  expect (welcome + "\n" + commands + "\n" + rules()).lines().all(line => line.size < 80)
}
