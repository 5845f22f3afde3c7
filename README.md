# Salt and Sponges

Salt and Sponges is a bluffing game for four to seven traders who share one donkey. Each trader
hides a load that dissolves, soaks up water or breaks. At each fork they all say what they're
carrying, truthfully or not, and vote on which road to take. The trader who is richest at the market
wins. You play by typing lines to a server, with friends or against computer traders.

## The rules

Each trader secretly packs six items. A bag starts dry, and can become damp or soaked.

| Item | Pounds, dry / damp / soaked | Coins at market |
|-|-|-|
| salt | 4 | 12 |
| sponge | 1 / 3 / 5 | 7 |
| wool | 2 / 3 / 4 | 8 / 6 / 4 |
| pot | 3 | 8 |

The journey has four forks. At each one, everyone declares their cargo and then votes for a road.
The traders take turns to be the driver, who breaks ties. You hear the total weight after every
change, but you see only your own bag.

- **The ford** soaks every bag, and dissolves a quarter of its salt, rounded up.
- **The bridge** dries every bag by one step. Each trader who voted for it pays its toll.
- **The climb** dries every bag fully, and breaks a quarter of its pots, rounded up.

Each road has a posted weight limit. If the load is over the chosen road's limit, the donkey balks,
and a vote opens one bag for all to see. Its heaviest items are thrown out until it's within an
equal share of the limit. If its owner declared it exactly, each trader who voted to open it pays
them a fine of 2 coins. If not, the owner pays each of those 2 coins. A declaration is the whole
bag, so leaving something out is fined as a lie. The donkey balks again until the load is light
enough.

A bluff that gets through pays. As the donkey crosses, you earn a reward of 2 coins if your last
declaration at that fork was false and your bag wasn't opened there. Making no declaration earns
nothing. The coins come from nobody. You see them in your own purse, but the others don't until the
market, since that would tell them that you had lied.

The market buys whatever survived, and adds that to your purse of tolls, fines and rewards. The
trader with the most coins wins. NOTES.md has the fine print on ties, silence and leaving.

## A practice journey

Build the server and start it. It prints `listening on 127.0.0.1:4000`.

    stet build
    tmp/main --listen 127.0.0.1:4000

In another terminal, connect with any line client, such as `nc 127.0.0.1 4000`. Then type the four
lines that begin with `join`, `hire`, `start` and `pack`. The rest comes from the server.

    Welcome to Salt and Sponges. Take a seat by typing: join NAME
    To learn the game, type: rules. To see all that you can type: help
    join ann practice7
    ann joins the caravan 'practice7'. Here: ann. Waiting for 3 more.
    hire 3
    ann hires bot1, bot2, bot3. Here: ann. Hired: bot1, bot2, bot3.
    > Once everyone is here, type: start
    start

    === ann calls for the donkey. Round the table: bot2, bot3, ann, bot1 ===
      item    lb dry/damp/soaked  coins dry/damp/soaked
      salt    4/4/4               12/12/12
      sponge  1/3/5               7/7/7
      wool    2/3/4               8/6/4
      pot     3/3/3               8/8/8
    > Pack 6 items in secret, as in: pack 2 salt 1 sponge 2 wool 1 pot
      You have 120 seconds.
    bot2 has decided.
    bot3 has decided.
    bot1 has decided.
    pack 2 salt 1 sponge 2 wool 1 pot
    You pack 2 salt, 1 sponge, 2 wool, 1 pot.
    The scale says 73 lb.

The seats are drawn at random, so your table and the order of the three decisions may differ. The
computer traders' bags are random too, and so the weight on the scale will vary. Next comes the
first fork, whose limits and toll are also drawn at random.

From there, follow the lines that begin with `>`, which ask for a move. A line that begins with `!`
says why yours was refused. If you lose track, type `look`.

## Playing with others

A group of traders is called a caravan, and one server holds any number of them. Friends join the
same one by giving its name. Any member can start the journey, and nobody can join until it's over,
so name a caravan of your own for practice.

To let other machines in, listen on `0.0.0.0:4000`. Each turn lasts up to two minutes, unless you
give the server `--turn-seconds` with a number from 1 to 1200.

| Line | What it does |
|-|-|
| `join ann`, `join ann oasis` | Takes a seat in the default caravan, or in one that you name |
| `hire`, `hire 3` | Adds one to six computer traders, between journeys |
| `dismiss bot2` | Sends one away, between journeys |
| `start` | Sets out, once there are four to seven traders |
| `pack 2 salt 1 sponge 2 wool 1 pot` | Fills your bag, in secret |
| `declare 6 wool`, `declare truth`, `declare empty` | Tells everyone what's in it, true or not |
| `vote ford`, `vote bridge`, `vote climb` | Chooses a road |
| `open bob` | Chooses a bag, when the donkey balks |
| `say trust me` | Talks to the caravan |
| `look`, `rules`, `help`, `quit` | Shows where things stand, explains, or leaves |

`quit` and `start` are refused if any words follow them, in case you meant to `say` those. When the
donkey balks again at the same fork, `open` is refused for the first 2 seconds of the turn, or for
its first half if turns are under 4 seconds. That keeps a repeated or late vote from counting at a
balk that you haven't seen.

Any member can hire computer traders, which count toward the four. They move as soon as a turn
begins, and know only what a person in their seat would. They may lie about their bags, they vote
for the road that pays them best, and they notice a declaration that can't be true. They stay for
the next journey, but the last one hired gives up its seat if a person joins a full caravan.
NOTES.md says exactly how they play.

## Known limits

- **A dropped connection can't come back to its journey.** Nor can a player who quits or is cut off.
  The others play on, and you can join them again once they've reached the market.
- **Anyone who knows a caravan's name can join it, fill it or start it.** There are no passwords,
  and a person can't be sent away. The server never lists caravans, so to keep strangers out, choose
  a name that's hard to guess, of up to 16 letters or digits.
- **Games are kept only in memory,** so they end when the server stops.
- **A very late `open` counts at the next balk.** The server can't know which balk you meant, once
  the wait described above is over.
- **On a narrow terminal, speech could pass for the server's word.** Each row of it begins with the
  speaker's name, as in `bob says: `, but a terminal of under 80 columns may wrap a row. Your own
  half-typed line takes up some of those columns.
- **If you fall about 60 KB behind, you miss others' talk** until you catch up, and are told so.
  Talk is speech, changed declarations, and who comes, goes, is hired or is dismissed between
  journeys. At most 64 KB of it waits for you on the server's side, but the server can't limit what
  your own machine has accepted and holds unread. It also relies on its system to say what's been
  accepted, as Linux and macOS do, but Windows doesn't.
- **If you fall about 92 KB behind, you're cut off,** since a journey's news and your own answers
  are never left out. You leave at once, as if you had hung up, whether or not you read again.

## How sure we are

Stet's compiler has **proved** these for every game:
- **Weight.** Each reading of the scale, and the load at a balk, is exactly the cargo plus its
  water. Once the bags are packed, `look` always has a reading.
- **Cargo.** A bag sets out dry and as it was packed, and never gains salt or anything else. Unless
  it's opened, only the roads change it, exactly as the rules say.
- **Balks.** The donkey balks only when it's over the chosen road's limit, and never sets out on a
  road while it is. There's always an unopened bag to vote for, and an opened one ends up within its
  share.
- **Votes.** The road or bag with the most votes is chosen, and a tie or a lack of votes is settled
  as NOTES.md says. A signpost gives the real limits, toll and driver, and the result of a road vote
  names the road that won.
- **Coins.** Your purse changes by exactly your own tolls, fines and rewards, as the rules give
  them. You're called honest exactly when you declared what was in your bag, and that never costs
  you a fine. The market pays the table's prices, and the richest of those who stayed win.
- **Secrets.** The game shows your bag to nobody else until it's opened or sold, nor your vote until
  the turn ends. `look` gives away none of the others' goods, secret moves or rewards, beyond the
  total weight and who has moved. `declare truth` names only your own goods.
- **Turns.** The game accepts every legal move and no other. A turn ends when everyone has moved or
  left, or when it's told that time is up. A journey takes at most 25 turns with four traders, or 37
  with seven.
- **Computer traders.** One hears only the news for its seat, and answers each prompt with a move of
  the right kind. It never moves for you or ends a turn that's waiting for you, and the last one
  hired gives up its seat if you need it.
- **Talk.** Each row of speech begins with the speaker's name, and fits in 79 columns. Talk is
  queued for you whole, unless 32 KB is already queued, and never sets off your being cut off. If
  anything else takes your queue past 64 KB, then in that same step your queue is closed and you
  lose your place in the caravan.

These are **only tested:**
- The game gets the bag or vote that you typed, everyone has a seat of their own, and you're sent
  all of your own news, with the right details and words. The proofs above rely on this. Random
  journeys check every line against a referee that shares no logic with the game.
- Nothing leaks indirectly, such as by the order of the news, by the bag that's drawn for you in
  case you don't pack, or by what a computer trader knows at the start. Journeys are played twice,
  with two bags swapped, and the others must hear and do the same.
- An opened bag loses the right items, and no more than it has to.
- Each computer trader makes one legal move as a turn begins, and plays as NOTES.md says.
- The timer ends a late turn, and `open` is refused just at the start of a later balk.
- A refused line changes nothing, and tells the others nothing.
- Listeners are sent a speech's rows, which hold all of it, and no character that could start a
  false row.
- The right lines count as talk, a flood costs nobody their seat or the news, and at most 64 KB of
  talk waits for you in all.
- When you leave, your name is freed and the game stops waiting for you.
- Reading what you type, the pace at which it's taken, and players who act at once all work as
  described here and in NOTES.md.

It's proved that a trader's look can't crash the game. Nor can a move, a departure or a time-out, so
long as coins and turns fit in 64 bits. That, and the sums and lookups outside the game, are
**checked as the server runs.** A failed check undoes that one step and closes the connection that
asked for it, and the server carries on. If the step was a departure, that player's place would stay
taken.

## The code

| In src/ | What it holds |
|-|-|
| `bag`, `road`, `donkey`, `ballot`, `game` | The rules, which report what happens as `news` |
| `promises` | The terms that the game's claims use |
| `command`, `story`, `help`, `speech`, `refusal` | What players type, and the words that they read |
| `caravan`, `journey`, `bot` | A roster, a game with its names and clock, and a computer trader |
| `inn`, with its parts `routing` and `departures` | All the caravans, who is sent what, and how guests go |
| `mail`, `backlog` | Each guest's unsent lines, and the limits on falling behind |
| `session`, `timer`, `main` | One connection, the task that ends late turns, and the options |

A module's tests are beside it, and referee.tests has the referee. src/scenes/ tests the whole
server on a simulated network, and test/ runs the built one. To check everything, run
`stet prove --thorough` and then `stet test --thorough --scripts`.
