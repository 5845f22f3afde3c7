# Notes

## Open questions about the spec
None.

## Rules that must always hold
1. The weight that I hear is exactly the cargo plus the water in it.
2. Salt that has dissolved never comes back, however dry my bag gets.
3. The donkey balks only when its load is over the limit for the road that we chose.
4. Nobody else is shown my bag, or a computer trader's, until a vote opens it or we reach the
   market.
5. I'm paid for exactly what survived, and exactly 2 coins for each fork at which my false
   declaration went unopened, but nothing for the truth or for silence there. I pay only my own
   tolls and fines, and never for another's reward.
6. Nobody can hold up the game by staying silent, leaving or voting badly. Once I've been cut off, I
   hold no seat, delay no turn and win no journey.
7. On a terminal of 80 columns or more, every row that holds a player's speech begins with that
   player's name.
8. If I keep up, I hear everything that's said, whole and in order. If I don't, no flood of others'
   talk, joining, leaving, hiring, dismissing or changed moves gets me cut off, makes me miss a
   journey's news, or leaves more than 64 KB of talk on the server's side between me and that news.
9. A computer trader never cheats. Its moves depend only on its own luck and on what a person in its
   seat would have been told, never on my hidden bag, my secret move or the forks ahead.
10. A computer trader always makes one legal move. It never keeps me waiting, costs me my turn, or
    keeps a person out of a seat between journeys.
11. A line that's refused changes nothing, and tells the others nothing.

## Other rules

### Turns and votes
- Seats are shuffled for each journey. The first seat drives at the first fork, and so on round.
- A tied vote goes to the driver's choice, or else to that of the next trader who backed one of the
  tied. Votes are secret until the turn ends, and then everyone sees who voted for what.
- A move can be changed until the turn ends, which is when everyone has moved or time is up. Others
  hear `bob has decided.` only for Bob's first move of a turn. He always gets his own answer.
- When time is up, a trader who hasn't packed carries a random bag. With no votes, the donkey takes
  the ford, and the bag that's opened is the first unopened one from the driver's.
- A trader who leaves a journey can't win it. Their bag stays on the donkey, a move that they had
  made still counts, a bluff that they had made is still rewarded, and the others play on, however
  few.

### Roads, balks and coins
- Each fork's limits are drawn at random, for each bag: 19 to 24 lb for the ford, 14 to 19 for the
  bridge and 12 to 17 for the climb, less 1 lb for each fork already passed. A toll is 1 to 3 coins.
- At a ford, the load that counts is the one on the near bank. So the donkey may come out of the
  river far over the ford's limit, without a balk.
- A declaration names at most six of each item, and counts for one fork. Making none is fined like a
  lie. For a reward, it's judged against the bag as it was before the crossing.
- A bag is opened at most once at a fork. You may vote for your own, and pay yourself nothing.
- Items are thrown out by their weight with water, and the cheapest first among equals.
- While it's too soon to vote at a later balk, every `open NAME` gets
  `The donkey has balked again.`, even if that bag has been opened or nobody has that name. The time
  counts from when the turn began on the server, and up to when the line is taken.
- Only the bluffer gets `Your bluff earns 2 coins.`, straight after the reading of the scale that
  follows the crossing.
- Purses start at 0 and may go below it. Traders who tie for the most coins share the win.

### Names and lines
- Names are 1 to 16 ASCII letters or digits, are shown in lower case, and are unique in a caravan.
  The default caravan is `well`.
- `look`, `help` and `rules` ignore any words after them. No other command does.
- A line is at most 500 bytes, and speech can't hold control characters.
- After a burst of 60 lines, a player's lines are taken at five a second, and a longer line counts
  as one for each 500 bytes. News still reaches them at once. Lines that are delayed by this pace
  are dropped if they hang up.
- A row of speech is at most 79 columns, with its `bob says: `. An ASCII character counts as one
  column, and any other code point as two. Each row takes as many whole words as fit. A word that's
  too long for a row of its own starts a new row, and is split between code points wherever a row is
  full. The rows of one speech arrive together, and count as one line toward the pace.
- A connection is closed after an hour of silence, or once it has had no room for more for an hour.

### Falling behind
- At most 28 KB is in transit to a player, meaning sent but not yet accepted by their machine,
  unless they've hung up or the server is shutting down. The rest waits in their outbox, and leaves
  in pieces of 4 KB.
- From 32 KB in the outbox, they miss others' talk, which includes the notice of a seat given up to
  someone else. A speech is sent whole or not at all. In place of the first thing left out, they get
  `Some talk was skipped, because you fell behind.`, which isn't repeated while it's still waiting.
  A first declaration at a fork, and a departure during a journey, are news and not talk.
- A player who is behind can still type, but from 48 KB their lines are delayed.
- Past 64 KB they're cut off, once they've been given the rest of the news of that move, departure
  or time-out. So a player whom the market's own news cuts off has already won or lost, and is sent
  the result.
- A player who quits or is cut off leaves at once. Their connection takes no more commands, and
  closes once what was waiting has been sent.

### Computer traders
- Any member may dismiss one, whoever hired it. A hire that would pass seven traders is refused
  whole.
- Each takes the first of `bot1`, `bot2` and so on that's free in the caravan. Its name is taken
  even if it would be the one to give up its seat. The roll call lists them in the order of hiring.
- When the last person leaves, the caravan ends, along with any journey.
- They move in seat order, just after a turn's prompt and time line, and don't wait at a later balk.
  They never talk or change a move. They drive, pay, earn rewards and can win like anyone.
- Each draws two bags for a journey, and packs the first. A drawn bag has 2, 3 or 4 salt, and each
  other item is a sponge, wool or a pot, all with even odds.
- If the second bag is lighter when dry, it declares that bag, as the roads so far would have left
  it. Otherwise, or once its own bag has been opened on this journey, it tells the truth.
- It votes for the road after which its bag would be worth most, less any toll. Where the load is
  over a road's limit, it assumes that its own bag is cut down first. Ties go to the ford, then the
  bridge.
- At a balk, among the others' bags that may be opened, it draws evenly from those whose declaration
  is missing, or can't be true given six items packed, the roads taken and that bag's earlier
  openings. Failing those, it draws in proportion to declared weight, water included. It then passes
  over any bag that it knows, from an earlier opening and the roads since, to be within its share.
  With none left, it votes for its own.
