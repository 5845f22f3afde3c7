# Salt and Sponges

A bluffing game for four to seven traders and one donkey, played over TCP a line at a time. Each
trader hides a load that dissolves, soaks up water or breaks, and then all vote on where the donkey
crosses. One server holds any number of games, in memory.

## Running it

    stet build
    tmp/main --listen 127.0.0.1:4000

Listen on `0.0.0.0:4000` to let other machines in. Each turn lasts up to two minutes, or what you
give `--turn-seconds`. Players connect with any line client, such as `nc 127.0.0.1 4000`, and type:

| Line | What it does |
|-|-|
| `join ann`, `join ann oasis` | Takes a seat in the default caravan, or in one that you name |
| `hire`, `hire 3` | Adds one to six computer traders, between journeys |
| `dismiss bot2` | Sends one away, between journeys |
| `start` | Sets out, once there are four to seven traders |
| `pack 2 salt 1 sponge 2 wool 1 pot` | Fills your bag, in secret |
| `declare 6 wool`, `declare truth`, `declare empty` | Tells everyone what's in it, true or not |
| `vote ford`, `vote bridge`, `vote climb` | Chooses a road |
| `open bob` | Chooses a bag, when the donkey balks |
| `say trust me` | Talks to the caravan |
| `look`, `rules`, `help`, `quit` | Shows where things stand, explains, or leaves |

A line from the server that asks for a move begins with `>`, and a refusal begins with `!`.
`quit` and `start` are refused if any words follow them, in case you meant to `say` those.

Speech comes in rows that each begin with the speaker's name, as in `bob says: `, so that it can't
pass for the server's word. The server can't know a terminal's width, so this protects terminals of
80 columns or more. If your own half-typed line is on the screen, it takes up some of those columns.

If you fall about 60 KB behind, you miss others' talk until you catch up, and are told so. Talk
includes changed declarations, and who comes, goes or is hired between journeys. So at most 64 KB of
talk waits for you on the server's side, counting all that your own machine hasn't yet accepted. The
server can't limit what your machine has accepted and holds unread. It also relies on its own system
to say what's been accepted, as Linux and macOS do, but Windows doesn't.

A journey's news and your own answers are never left out, but if they put you about 92 KB behind,
you're cut off. You then leave at once, as if you had hung up, whether or not you read again.

There are no passwords, and anyone who knows a caravan's name can join it. The server never lists
caravans, so to keep strangers out, choose a name that's hard to guess, of up to 16 letters or
digits.

## The rules

Each trader packs six items. A bag starts dry, and can become damp or soaked.

| Item | Pounds, dry / damp / soaked | Coins at market |
|-|-|-|
| salt | 4 | 12 |
| sponge | 1 / 3 / 5 | 7 |
| wool | 2 / 3 / 4 | 8 / 6 / 4 |
| pot | 3 | 8 |

At each of four forks, everyone declares their cargo and then votes for a road. Each road has a
posted weight limit. You hear the total weight after every change, but see only your own bag.

- **The ford** soaks every bag, and dissolves a quarter of its salt, rounded up.
- **The bridge** dries every bag by one step. Each trader who voted for it pays its toll.
- **The climb** dries every bag fully, and breaks a quarter of its pots, rounded up.

If the load is over the chosen road's limit, the donkey balks, and a vote opens one bag for all to
see. Its heaviest items are thrown out until it's within an equal share of the limit. If its owner
declared it exactly, each trader who voted to open it pays them 2 coins. If not, the owner pays each
of those 2 coins. A declaration is the whole bag, so leaving something out is fined as a lie. Bags
are opened until the load is light enough.

When the donkey balks again at the same fork, `open` is refused for the first 2 seconds of the turn,
or for its first half if turns are under 4 seconds. That keeps a repeated or late vote from counting
at a balk that you haven't seen. The server can't know which balk you meant, so an `open` that's
delayed by more than that still counts at the new one.

A bluff that gets through pays. As the donkey crosses, you earn 2 coins if your last declaration at
that fork was false and your bag wasn't opened there. Making no declaration earns nothing. The coins
come from nobody, and count toward the win. `look` shows them in your own purse, but the others
don't see them until the market, since that would tell them whether you had lied.

The market buys whatever survived, and the trader with the most coins wins. NOTES.md has the fine
print on ties, silence and leaving.

## Computer traders

To practise alone, type `join ann practice7`, `hire 3` and `start`. Nobody can join a caravan that's
on the road, so naming your own leaves the default one free for others.

Computer traders move as soon as a turn begins, and know only what a person in their seat would.
They may lie about their bags, they vote for the road that pays them best, and they notice a
declaration that can't be true. They stay for the next journey, but the last one hired gives up its
seat if a person joins a full caravan. NOTES.md says exactly how they play.

## How sure we are

Most of the proofs are about one game: the moves that it's given, and the events that it reports, as
news or for `look`. They rely on the code around the game, called the inn, for three things that are
only tested: that each person and computer trader has a seat of their own, that the game gets the
bag or vote that you typed, and that you're sent your own events, in the right words.

**Proved,** for every game:
- **Weight.** Every reading of the scale, and the load given at a balk, is exactly the cargo plus
  the water that it holds at that moment, by the table above. Those two lines print that number.
  Once the bags are packed, `look` always has a reading.
- **Cargo.** A bag sets out dry and as it was packed, and never gains salt, or anything else. Each
  road changes it exactly as the rules above say, and nothing else does, unless it's opened.
- **Balks.** The donkey balks only when its load is over the chosen road's limit, and never sets out
  on a road while it's over that limit. At a balk there's always an unopened bag to vote for, and no
  other kind can be opened. An opened bag ends up within its share. That it loses no more than it
  has to, and nothing if it was already within its share, is only tested.
- **Votes.** The road or bag with the most votes is chosen. A tie goes to the driver's choice, or
  else to that of the next trader who backed one of the tied. With no votes, the donkey takes the
  ford, and the bag is the first unopened one from the driver's. Declarations lapse as it crosses.
- **Announcements.** A signpost gives the limits, the toll and the driver that the game goes by. The
  result of a road vote names the road that won. An opened bag's owner is called honest exactly
  when they had declared what was in it.
- **Secrets.** No event shows a bag to anyone but its owner, except as it's opened at a balk or
  sold. None shows a trader's packing or vote to another during its turn. What `look` reports
  doesn't depend at all on the others' goods, secret moves or rewards, beyond the total weight and
  who has moved. `declare truth` declares your own goods, and any other declaration is just the
  goods that you named. The inn sees what you pack, and draws a random bag in case you don't. That
  it keeps those secret is only tested.
- **Coins.** A purse starts at 0, and changes by exactly its owner's tolls, fines and rewards. A
  true declaration never costs its owner a fine. The market's total is the purse plus the table's
  price for what's in the bag, and the winners are the richest of those who stayed. Nobody counts as
  gone unless the game was told that they left.
- **Bluffs.** As the donkey crosses, you earn exactly 2 coins if your last declaration at that fork
  didn't match your bag before the crossing, and the bag wasn't opened there. You never earn a
  reward otherwise, lose one, or pay for another's. The purse that `look` reports as yours includes
  your rewards, and so does the market's. A crossing tells a trader of a reward only if they earned
  it. That it always tells them, straight after the scale, is only tested.
- **The end.** Four forks take at most 25 turns with four traders, or 37 with seven. The game
  accepts a move exactly when it's of the kind that's wanted, with six items in a pack and no vote
  for an opened bag. A turn ends when everyone has moved or left, or when the game is told that time
  is up.

**Proved,** of talk:
- **Rows.** Each row that a speech is broken into begins with the speaker's name and `says:`, and is
  at most 79 columns, counting one for an ASCII character and two for any other. That speech can't
  hold control characters, which could start a false row, is only tested.
- **Falling behind.** Others' talk never cuts you off. If under 32 KB is waiting in your outbox,
  it's added whole, at the end. Otherwise you miss all of it, and get the line about skipped talk,
  unless one is still waiting. Anything else is added whole, and marks you to be cut off exactly
  when it takes your outbox past 64 KB. That everyone who is marked is cut off as that change ends
  is only tested.
- **Leaving.** The step that ends your outbox, when you quit or are cut off, also takes your place
  in the caravan. That your name is then free, and that the game is told that you left, is only
  tested.
- **Changed moves.** If you change a move, the others are told only if it's a declaration. Your
  first move of a turn is never reported as a change.

**Proved,** of computer traders:
- **No cheating.** One hears only events that are addressed to its seat, and the move that's played
  for it is its own answer to one of them. That answer comes from the event and from the trader's
  own memory and luck. That it starts out knowing no secret is only tested.
- **Moves.** It answers each prompt that it hears with a move of the right kind, and nothing else
  with any. It packs six items. At a balk it votes for a listed bag or for its own. That its own is
  then still unopened is only tested, and is checked as the move is played.
- **Your turn.** They never move for you, or end a turn that's waiting for you.
- **Your seat.** A caravan admits a person unless it's on the road, has seven people or has that
  name already. The last one hired gives up its seat exactly when all seven are taken. A hire is
  refused, whole, exactly when the caravan is on the road or would pass seven. Neither hiring nor
  dismissing removes a person.

**Only tested:**
- That the rows hold the whole speech, are filled as NOTES.md says, and are what listeners are sent.
- Which lines count as talk, and that a player who stops reading in a flood keeps their seat and
  gets all the news, while one who keeps up hears everything.
- That at most 28 KB is on its way from an outbox to your machine, and so that at most 64 KB of talk
  waits for you in all.
- Which items are thrown out.
- That no news is left out, such as a new weight, and the details that aren't listed above, such as
  who is said to have paid, or which road a crossing describes. Random games check all that each
  seat hears and sees, after every step, against a referee in the tests that shares no logic with
  the game.
- That each line reaches the right player, and that the timer ends a late turn. Random journeys
  through the inn check every line that each guest is sent against the same referee.
- That the news gives nothing away indirectly, as by its order. Journeys are played twice, with two
  traders' bags swapped, and everyone else must be sent the same lines until one is opened or sold,
  even where the swap turns a true declaration into a bluff.
- That each computer trader moves once as a turn begins, and plays as NOTES.md says. The referee
  checks their moves in random journeys, and other tests check their odds. Journeys are played
  twice, with people's bags swapped and other forks ahead, and they must make the same moves.
- That an `open` is refused just at the start of a fork's later balks, and that a refused line
  changes nothing and tells the others nothing.
- The rest of the wording, parsing, joining, leaving and players who act at once.
- The pace at which lines are taken, and that a long paste doesn't keep a player from the news.

**Checked at run time:** A look is proved never to crash the game, for a seat that exists. So are a
move, a departure and a time-out, so long as purses and turns also fit in 64 bits. Those two
conditions are checked as it runs, and so are the indexes and sums outside the game. A failure there
undoes that one change, closes the connection that asked for it, and leaves the server running. If
the change was a departure, that player's place would stay taken.

## The code

In src/, `bag`, `road`, `donkey`, `ballot` and `game` are the rules, which report what happens as
`news`. `story` and `help` put that into words, `command` reads what players type, and `speech`
breaks what they say into rows. `bot` is a computer trader. `inn` keeps the caravans, `mail` their
unsent lines, `timer` ends late turns, and `talk` serves a connection. `promises` has the terms that
the game's claims use, and referee.tests has the referee.
