// The brief's rule, worked out the slow way: was there ever a moment when a third were wrong?
fn ever_reached_a_third(were_wrong: [Bool]) -> Bool {
  for made in 1..=were_wrong.size {
    wrong = were_wrong[..made].count(it => it)
    right = made - wrong
    if right <= 2 * wrong { return true }
  }

  false
}

test "a tally is unclear just when a third of its first attempts were ever wrong" (
  were_wrong: List<Bool>,
) {
  var tally = Tally {}
  for is_wrong in were_wrong { tally.count(is_wrong) }
  expect tally.is_unclear == ever_reached_a_third(were_wrong)
}
