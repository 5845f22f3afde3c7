const names: List<Text> = ["ann", "bob", "cy", "di"]
const salty = Bag(Goods { salt: 5, pots: 1 })
const woolly = Bag(Goods { sponges: 2, wool: 4 })

test "a signpost gives each limit for the whole caravan" {
  fork = Fork { ford: 17, bridge: 15, climb: 12, toll: 1 }
  expect tell(:fork_reached(2, fork, 1), names).lines() == [
    "",
    "=== Fork 2 of 4: bob drives, and breaks ties ===",
    "  ford    limit 68 lb  soaks the bags, and dissolves salt",
    "  bridge  limit 60 lb  dries them a little, and costs its voters 1 coin each",
    "  climb   limit 48 lb  dries them fully, and breaks pots",
  ]
}

test "votes are shown by what they were for" {
  expect tell(:road_chosen(:climb, [:climb, :ford, none, :climb]), names)
    == "Votes: climb (ann, di), ford (bob). It's the climb."
  expect tell(:bag_chosen([2, none, none, none]), names) == "Votes: cy's bag (ann)."
  expect tell(:bag_chosen([none, none, none, none]), names) == "Nobody voted."
}

test "an opened bag shows who pays whom" {
  lie = Opening {
    suspect: Suspect { seat: 0, declared: woolly },
    bag: salty,
    was_honest: false,
    accusers: [1, 3],
    coins: 2,
    thrown: Goods { salt: 2 },
  }

  expect tell(:opened(lie), names).lines() == [
    "ann's bag is opened: 5 salt, 1 pot (dry, 23 lb).",
    "ann LIED (declaring 2 sponges, 4 wool), and pays 2 coins to each accuser: bob, di.",
    "Into the ditch: 2 salt.",
  ]

  truth = Opening { ..lie, bag: woolly, was_honest: true, thrown: Goods {} }
  expect tell(:opened(truth), names).lines() == [
    "ann's bag is opened: 2 sponges, 4 wool (dry, 10 lb).",
    "ann told the truth, and takes 2 coins from each of bob, di.",
    "The bag is within its share, so nothing is thrown out.",
  ]
}

test "the market lists the richest first" {
  sales = [
    Sale { seat: 0, bag: woolly, purse: 4, total: 50 },
    Sale { seat: 1, bag: salty, purse: -7, total: 61 },
  ]
  expect tell(:sold(sales, [1]), names).lines() == [
    "",
    "=== The market ===",
    "  trader  sold  purse  total  bag",
    "  bob     68    -7     61     5 salt, 1 pot (dry, 23 lb)",
    "  ann     46    4      50     2 sponges, 4 wool (dry, 10 lb)",
    "The winner: bob.",
  ]
}

test "a wet bag is shown at its wet weight and price" {
  expect tell(:own_bag(Bag(woolly.goods, :damp)), names)
    == "Your bag: 2 sponges, 4 wool (damp, 18 lb), worth 38 coins."

  sale = Sale { seat: 0, bag: Bag(woolly.goods, :soaked), purse: -1, total: 29 }
  expect tell(:sold([sale, Sale { ..sale, seat: 2 }], [0, 2]), names).lines()[3..] == [
    "  ann     30    -1     29     2 sponges, 4 wool (soaked, 26 lb)",
    "  cy      30    -1     29     2 sponges, 4 wool (soaked, 26 lb)",
    "Sharing the win: ann, cy.",
  ]
}

test "a balk gives the load, the limit, the share and the bags to choose from" {
  expect tell(:balked(:climb, 61, 56), names)
    == "THE DONKEY BALKS! It carries 61 lb, and the limit for the climb is 56 lb."

  suspects = [Suspect { seat: 1, declared: salty }, Suspect { seat: 3, declared: none }]
  expect tell(:asked_for_bag(suspects, 14), names).lines() == [
    "  bob  declared 5 salt, 1 pot (dry, 23 lb)",
    "  di   made no declaration",
    "> Vote for a bag to open and cut down to 14 lb: open NAME",
  ]

  expect tell(:noted(:open(3)), names) == "You vote to open di's bag."
}

test "a toll names its price and its payers" {
  expect tell(:toll_paid(1, [2]), names) == "The keeper takes 1 coin from cy."
  expect tell(:toll_paid(3, [0, 3]), names) == "The keeper takes 3 coins from each of ann, di."
}

test "the standings show debts, and who is still awaited" {
  thinking = Standing { known_coins: -3, declared: none, is_awaited: true, has_left: false }
  decided = Standing { ..thinking, known_coins: 4, declared: salty.goods, is_awaited: false }
  gone = Standing { ..thinking, known_coins: 0, is_awaited: false, has_left: true }
  expect tell(:standings([thinking, decided, gone]), names).lines() == [
    "  trader  purse  turn      declared",
    "  ann     -3     thinking  -",
    "  bob     4      decided   5 salt, 1 pot",
    "  cy      0      gone      -",
  ]
}
