# Reviews

## 2027-01-07, of 1db84a7

### Bug: a player who has been cut off keeps their seat, and can win a later journey
It's minor. It takes a client that has stopped reading, a flood, and short turns. At the default two
minutes, the hour's limit on a full socket should come first.

**Input,** with `--turn-seconds 1`:
1. Ann connects with a 2 KB receive buffer, types `join ann o`, and stops reading.
2. Eve visits 300 times, each with `join eve o`, 58 lines of `say` and 490 letters, and `quit`.
3. Bob types `join bob o` and `hire 5`, and starts five journeys in a row, in which neither he nor
   Ann moves. Their news is 46 KB, which takes Ann past 64 KB during the fourth.
4. Bob dismisses the five, Cy and Di join, and Bob starts a sixth journey. Those three each pack
   6 pots, declare the truth and vote for the climb.

**Right answer:** NOTES.md says that past 64 KB "the connection is closed", and that a trader who is
cut off can't win. So the others should hear `ann has left.` in the fourth journey, no later turn
should wait for her, and her seat and name should be free.

**What it did:** Ann was dealt into the fifth and sixth journeys, every turn ran to
`Time is up for ann.`, and the sixth ended with `The winner: ann.` When she read again, her news
stopped in the fourth journey, at `You fell too far behind. Goodbye.` Only then did the others hear
`ann has left.` In another run, `join ann o` from a new connection after the fifth journey got
`! Someone in that caravan has that name.`

### For the owner to decide
README.md or NOTES.md allows each of these. I tried them, and each could hurt a player.
- **A stranger can take over a caravan whose name they know,** such as `well`. While Ann waited for
  friends, Eve typed `join eve`, `hire 2` and `start`, and fell silent. Bob was turned away, and the
  journey took 19 turns, which is 38 minutes by default. Six idle connections also fill a caravan,
  and nobody can send them away.
- **A dropped connection ends your game.** Ann reconnected at once, and was told that her caravan
  was on the road.
- **Speech can pass for the scale while you're typing.** Eve says 49 dots and then
  `The scale says 9 lb.`, with no space between. If Ann has typed `declare 2 salt 4 wool` and not
  yet sent it, wrapping at 80 columns leaves the false weight alone on a row.

### What I tried, and found right
- 1,560 random journeys of four to seven people on the built server, 60 at a time, against a model
  of my own. They had changed moves, ties, silence, quits, hang-ups, empty and 24-item declarations,
  and names such as `bot1`, `truth` and `ford`. Every weight, balk, reward, purse on `look`, total
  and winner matched. I checked computer traders' choices only by reading their code.
- Lines of 500, 501 and 1,000 bytes, a line ending split between packets, bad UTF-8, control and
  direction characters, joined emoji, and huge, signed and zero counts.
- Six players pasting 58 long speeches at once, on one core and on four. A listener heard them all.
- A move followed at once by a hang-up, `quit` followed by a long paste, a full server, and 9,000
  caravans timing out together all the way to market.

## 2027-01-07, of 88fb8d1

I found no new bug. The code is the same as in the review above, so its bug is still open.

### For the owner to decide
SPEC.md, README.md and NOTES.md don't rule these out. I tried them, and each could hurt a player.
- **Forgetting `say` can end your game.** `quit` and `start` ignore any words after them, though
  `hire`, `dismiss`, `open` and `vote` refuse extra ones. During a journey Ann typed
  `Quit lying, bob!`, got `Goodbye.`, and couldn't rejoin. In a caravan of four,
  `start when ed gets here` set out at once, and Ed was turned away.
- **A repeated or late `open` counts at the next balk,** which its sender hasn't seen yet. Four
  traders packed 6 salt, declared the truth and chose the climb. Three voted for Di's bag, and then
  Ann sent `open bob` twice. The first ended the turn, and the second was her vote at the next balk.
  The others then chose Bob too, and she paid him 2 coins. An `open` sent just after time is up
  carries over in the same way. With only computer traders for company, it ends the next turn at
  once, so it can't be changed.
- **A stranger's flood can cost a slow reader a turn.** The 32 KB limit leaves out the connection's
  buffers, and news waits behind the talk in them. Ann read steadily while Eve made the 300 visits
  described above, which took under a second. Then Bob joined, hired two and started. Ann had about
  400 KB to read before `> Pack`. At 16 KB a second that took 25 seconds, which lost her the turn
  with `--turn-seconds 15`. At 2.5 KB a second it took 159, which lost it at the default. She kept
  her seat, and the news did arrive. This was on loopback, and a real link's buffers may be smaller.

### What I tried, and found right
- Computer traders, in 3,000 journeys on the built server, against a model of my own that read only
  one person's lines. The people lied, declared empty and 24-item bags, fell silent and hung up.
  Every computer trader's declarations, road votes, openings and final purse fitted some pair of
  drawn bags. All 42,922 of their votes at balks were allowed by NOTES.md, and the likeliest bag was
  drawn as often as it should be. The server held under 7 MB after each thousand journeys.
- SIGTERM and SIGINT with one vote left at the last fork. All got the goodbye, and no false winner.
- A server paused past a turn's end with moves waiting, a port in use, and bad `--turn-seconds`.
- Upper case, tabs, telnet's opening bytes, a move typed a letter at a time, and a client that
  closes its sending side and still reads. A declaration cut short by a hang-up isn't played.
- Speech shaped to take the most rows, from six players with 16-letter names at once. Nothing was
  skipped. A player whose paste had filled her socket still got the news, and left on hanging up.
- 15,669 visits in 8 seconds that each hired, started and quit. Another caravan's `look` never took
  2 ms.
