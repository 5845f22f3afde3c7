// Counts a vote, whether it's for a road or for a bag.

// Whether this is a vote for something that nothing else has more votes than.
pub spec fn leads<T: Exact>(votes: [T?], vote: T?) -> Bool {
  vote is not none and every other in votes {
    other is none or votes.count_of(other) <= votes.count_of(vote)
  }
}

// The first leading vote round the table, starting with the driver's.
pub spec fn rightful_winner<T: Exact>(votes: [T?], driver: Int) -> T? {
  require 0 <= driver < votes.size

  round = votes[driver..] + votes[..driver]
  round[try round.find_where(vote => leads(votes, vote))]
}

// `votes` has one entry for each seat. Returns none if nobody voted. A tie goes to the driver's
// choice, or if that isn't among the tied, to the next trader's round the table.
pub fn winner<T: Equal + Copy + Plain>(votes: [T?], driver: Size) -> T? {
  require driver < votes.size
  claim result == rightful_winner(votes, driver)

  // Nobody's vote is ignored, and nothing wins that nobody wanted or that was outvoted.
  claim (result is none) == every vote in votes { vote is none }
  claim result is none or (votes.has(result) and leads(votes, result))

  round = votes[driver..] + votes[..driver]
  first = try round.find_min_by(vote => -support(votes, vote))
  round[first]
}

fn support<T: Equal + Copy + Plain>(votes: [T?], vote: T?) -> Size {
  claim result == if vote is none { 0 } else { votes.count_of(vote) }

  if vote is none { 0 } else { votes.count(other => other == vote) }
}
