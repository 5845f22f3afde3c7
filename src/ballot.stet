// Counts a vote, whether it's for a road or for a bag.

// `votes` has one entry for each seat. Returns none if nobody voted. A tie goes to the driver's
// choice, or if that isn't among the tied, to the next trader's round the table.
pub fn winner<T: Equal + Copy + Plain>(votes: [T?], driver: Size) -> T? {
  require driver < votes.size

  cast = (votes[driver..] + votes[..driver]).filter_map(vote => vote)
  cast.min_by(choice => -cast.count(other => other == choice))
}
