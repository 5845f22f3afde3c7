# Notes

## Open questions about the spec
None.

## Rules that must always hold
1. The weight that I hear is exactly the cargo plus the water in it.
2. Salt that has dissolved never comes back, however dry my bag gets.
3. The donkey balks only when its load is over the limit for the road that we chose.
4. Nobody else is shown my bag until a vote opens it or we reach the market.
5. The market pays me for exactly what survived, and I pay only my own tolls and fines.
6. Nobody can hold up the game by staying silent, leaving or voting badly.
7. On a terminal of 80 columns or more, every row that holds a player's speech begins with that
   player's name.
8. No flood of other people's talk, joining, leaving, hiring, dismissing or changed moves gets me
   cut off, or makes me miss a journey's news.
9. If I keep up, I hear everything that's said, whole and in order.
10. A computer trader never cheats. Its moves depend only on its own luck and on what a person in
    its seat would have been told, never on my hidden bag, my secret move or the forks ahead.
11. A computer trader always makes one legal move, and never keeps me waiting or costs me my turn.
    Its bag is as secret as mine.
12. A computer trader never keeps a person out of a seat between journeys.
13. I earn exactly 2 coins for each fork at which my false declaration goes unopened, and never for
    the truth or for silence.
14. Another trader's reward never costs me a coin.
15. A line that's refused changes nothing, and tells the others nothing.
16. No flood leaves more than 64 KB of talk waiting on the server's side between me and the news.
17. Once I've been cut off, I hold no seat, delay no turn and win no journey.

## Other rules
- Seats are shuffled for each journey. The first seat drives at the first fork, and so on round.
- A tied vote goes to the driver's choice, or else to that of the next trader who backed one of the
  tied. Votes are secret until the turn ends, and then everyone sees who voted for what.
- A move can be changed until the turn ends, which is when everyone has moved or time is up.
  Others hear `bob has decided.` only for Bob's first move of a turn. His first declaration at a
  fork is news, and any later one there is talk. He always gets his own answer.
- When time is up, a trader who hasn't packed carries a random bag. With no votes, the donkey takes
  the ford, and the bag that's opened is the first unopened one from the driver's.
- A declaration is the whole bag, so a partial truth is a lie. It counts for one fork, and making
  none is fined like a lie. It names at most six of each item. Anything else can be said with `say`,
  which costs nothing.
- A bluff is rewarded as the donkey crosses, whether or not it balked, and even if the bag was
  opened at an earlier fork. The last declaration at the fork is judged against the bag as it was
  before the crossing. The coins come from nobody.
- Only the bluffer gets `Your bluff earns 2 coins.`, straight after the reading of the scale that
  follows the crossing. On `look`, your own purse includes your rewards, and the others' purses show
  only their tolls and fines. The market shows every purse in full.
- The donkey always balks when it's over the limit, and balks again if one opened bag wasn't enough.
- At a ford, the load that counts is the one on the near bank. So the donkey may come out of the
  river far over the ford's limit, without a balk.
- Opening a bag shows it to everyone, settles its owner's declaration in coins, and cuts it down to
  its share of the limit.
- At the start of a fork's later balks, every `open NAME` gets `The donkey has balked again.`, even
  if that bag has been opened or nobody has that name. The time counts from when the turn began on
  the server, and up to when the line is taken. Computer traders don't wait.
- A bag is opened at most once at a fork. You may vote for your own, and pay yourself nothing.
- Items are thrown out by their weight with water, and the cheapest first among equals. A bag is cut
  down to its share even if less would have satisfied the donkey.
- Each fork's limits are drawn at random, for each bag: 19 to 24 lb for the ford, 14 to 19 for the
  bridge and 12 to 17 for the climb, less 1 lb for each fork already passed. A toll is 1 to 3 coins.
- Purses start at 0 and may go below it. Traders who tie for the most coins share the win.
- A trader who leaves or is cut off can't come back to that journey or win it. Their bag stays on
  the donkey, a move that they had made still counts, a bluff that they had made is still rewarded,
  and the others play on, however few.
- Any member may start a journey, and nobody can join during one. There are no passwords and no
  limit on joins, so anyone who knows a caravan's name can join it. The server never lists caravans.
  The default caravan is `well`. Hiring and starting are allowed there too, since a newcomer who's
  turned away is told how to form another.
- Names are 1 to 16 ASCII letters or digits, are shown in lower case, and are unique in a caravan.
- `look`, `help` and `rules` ignore any words after them. No other command does.
- A line is at most 500 bytes, and speech can't hold control characters. After a burst of 60 lines,
  a player's lines are taken at five a second. News still reaches them at once, and any lines that
  are being held back are dropped if they hang up. A longer line counts as one for each 500 bytes.
- A row of speech is at most 79 columns, with its `bob says: `. An ASCII character counts as one
  column, and any other code point as two. Each row takes as many whole words as fit. A word that's
  too long for a row of its own starts a new row, and is split between code points wherever a row is
  full. The rows of one speech arrive together, and count as one line toward the pace.
- At most 28 KB is on its way to a player at a time, meaning sent but not yet accepted by their
  machine. The rest waits in their outbox, and leaves in pieces of 4 KB. The 28 KB doesn't apply
  once they've hung up, or in a shutdown.
- While 32 KB or more is waiting in a player's outbox, they miss other people's speech and changed
  declarations. Between journeys, they miss the notices of others joining, leaving, hiring and
  dismissing, and of a seat given up to someone else. A speech is sent whole or not at all. In place
  of the first thing left out, they get `Some talk was skipped, because you fell behind.`, which
  isn't repeated while it's still waiting to be sent.
- A player who is behind can still type. Their lines are held back while their outbox holds 48 KB or
  more.
- A journey's news, a departure during a journey and the answer to a player's own command are never
  left out. If those bring the outbox past 64 KB, the player is cut off, once they've been given
  the rest of the news of that move, departure or time-out. So a player whom the market's own news
  cuts off has already won or lost, and is sent the result.
- A player who quits or is cut off leaves at once. Their connection takes no more commands, and
  closes once what was waiting has been sent.
- A connection is closed after an hour of silence, or once it has had no room for more for an hour.

### Computer traders
- Between journeys, any member may hire 1 to 6, or dismiss one, whoever hired it. A hire that would
  pass seven traders is refused whole. People can't be dismissed.
- Each takes the first of `bot1`, `bot2` and so on that's free in the caravan. They count toward the
  four needed, and stay for the next journey. The roll call lists them in the order of hiring.
- When a person joins a full caravan, the one hired last gives up its seat. A refused join changes
  nothing, and a computer trader's name is taken even if it would be the one to go.
- When the last person leaves, the caravan ends, along with any journey.
- They move as each turn begins, in seat order, just after its prompt and time line. They never talk
  or change a move. They drive, pay, earn rewards for bluffs, and can win like anyone.
- Each draws two bags for a journey, and packs the first. A drawn bag has 2, 3 or 4 salt, and each
  other item is a sponge, wool or a pot, all with even odds.
- If the second bag is lighter when dry, it declares that bag, as the roads so far would have left
  it. Otherwise, or once its own bag has been opened on this journey, it tells the truth.
- It votes for the road after which its bag would be worth most, less any toll. Where the load is
  over a road's limit, it assumes that its own bag is cut down first. Ties go to the ford, then the
  bridge.
- At a balk, among the others' bags that may be opened, it draws evenly from those whose declaration
  is missing, or can't be true given six items packed, the roads taken and that bag's earlier
  openings. Failing those, it draws in proportion to declared weight, water included. It then passes
  over any bag that it knows, from an earlier opening and the roads since, to be within its share.
  With none left, it votes for its own.
