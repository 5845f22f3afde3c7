type Choice = a | b | c

fn winner_of(votes: List<Choice?>, driver: Size) -> Choice? { winner(votes, driver) }

expect winner_of([none, none], 1) is none
expect winner_of([:a, :b, :b, none], 0) == :b

test "a tie goes to the driver, or to the next trader who backed one of the tied" {
  votes: List<Choice?> = [:a, :b, :c, none, :b, :a, none]
  expect List.filled_by(7, driver => winner_of(votes, driver)) == [:a, :b, :b, :b, :b, :a, :a]
}

test "nothing has more votes than the winner" (first: Choice?, rest: List<Choice?>, turn: u8) {
  votes = [first] + rest
  won = winner(votes, turn % votes.size)
  expect (won is none) == votes.all(vote => vote is none)
  for choice in Choice.all {
    expect votes.count(vote => vote == choice) <= votes.count(vote => vote == won)
  }
}
