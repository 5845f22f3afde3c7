# Salt and Sponges

A bluffing game for four to seven traders and one donkey, played over TCP a line at a time. Each
trader hides a load that dissolves, soaks up water or breaks, and then all vote on where the donkey
crosses. One server holds any number of games, in memory.

## Running it

    stet build
    tmp/main --listen 127.0.0.1:4000

Listen on `0.0.0.0:4000` to let other machines in. Each turn lasts up to two minutes, or what you
give `--turn-seconds`. Players connect with any line client, such as `nc 127.0.0.1 4000`, and type:

| Line | What it does |
|-|-|
| `join ann`, `join ann oasis` | Takes a seat in the default caravan, or in one that you name |
| `start` | Sets out, once four to seven have joined |
| `pack 2 salt 1 sponge 2 wool 1 pot` | Fills your bag, in secret |
| `declare 6 wool`, `declare truth`, `declare empty` | Tells everyone what's in it, true or not |
| `vote ford`, `vote bridge`, `vote climb` | Chooses a road |
| `open bob` | Chooses a bag, when the donkey balks |
| `say trust me` | Talks to the caravan |
| `look`, `rules`, `help`, `quit` | Shows where things stand, explains, or leaves |

A line from the server that asks for a move begins with `>`, and a refusal begins with `!`.

## The rules

Each trader packs six items. A bag starts dry, and can become damp or soaked.

| Item | Pounds, dry / damp / soaked | Coins at market |
|-|-|-|
| salt | 4 | 12 |
| sponge | 1 / 3 / 5 | 7 |
| wool | 2 / 3 / 4 | 8 / 6 / 4 |
| pot | 3 | 8 |

At each of four forks, everyone declares their cargo and then votes for a road. Each road has a
posted weight limit. You hear the total weight after every change, but see only your own bag.

- **The ford** soaks every bag, and dissolves a quarter of its salt, rounded up.
- **The bridge** dries every bag by one step. Each trader who voted for it pays its toll.
- **The climb** dries every bag fully, and breaks a quarter of its pots, rounded up.

If the load is over the chosen road's limit, the donkey balks, and a vote opens one bag for all to
see. Its heaviest items are thrown out until it's within an equal share of the limit. If its owner
declared it exactly, each trader who voted to open it pays them 2 coins. If not, the owner pays each
of those 2 coins. Bags are opened until the load is light enough.

The market buys whatever survived, and the trader with the most coins wins. NOTES.md has the fine
print on ties, silence and leaving.

## How sure we are

**Proved,** for every game:
- The scale's reading is exactly the cargo plus the water that it holds, by the table above.
- Once the bags are packed, no bag ever gains salt, or anything else.
- The donkey balks only when its load is over the chosen road's limit, and never sets out on a road
  while it's over that limit.
- Cutting a bag down leaves it within its share, and takes nothing from one that already was.
- A bag's price at market is the table's price for what's in it.

**Only tested:**
- What each road does to a bag, which items are thrown out, the counting of votes, tolls, fines and
  final totals, that each new weight is announced, and that every game ends. Random games check
  these against a referee in the tests that shares no logic with the game, and examples cover ties.
- That bags and votes stay secret.
- The wording of what's sent, parsing, joining, leaving, time limits and players who act at once.

The proofs don't rule out a crash. Indexes and sums are checked at run time, and a failure there
undoes that one change and leaves the server running.

## The code

In src/, `bag`, `road`, `donkey`, `ballot` and `game` are the rules, which report what happens as
`news`. `story` and `help` put that into words, and `command` reads what players type. `inn` keeps
the caravans, `mail` their unsent lines, `timer` ends late turns, and `talk` serves a connection.
