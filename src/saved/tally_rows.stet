// The count that marks a notice unclear. A notice has one for each round: round 0 lasts until its
// first clarification, and each clarification begins the next.

pub data Tally { first_attempts: Size = 0, wrong: Size = 0, is_unclear: Bool = false }

// `earlier` has the notice's tallies from the rounds before this one.
pub fn Tally.count(edit self, is_wrong: Bool, earlier: [Tally]) {
  // Right answers never hide a mark that the manager hasn't dealt with.
  claim if old @is_unclear { @is_unclear }

  // A notice that nobody has got wrong isn't marked.
  claim if @wrong == 0 { @is_unclear == old @is_unclear }

  // Nor is one that over twice as many people got right as got wrong.
  spec earlier_wrong = earlier.sum(it => it.wrong)
  spec earlier_right = earlier.sum(it => it.first_attempts) - earlier_wrong
  claim if earlier_right + @first_attempts - @wrong > 2 * (earlier_wrong + @wrong) {
    @is_unclear == old @is_unclear
  }

  @first_attempts += 1
  if is_wrong { @wrong += 1 }
  all_attempts = @first_attempts + earlier.sum(it => it.first_attempts)
  all_wrong = @wrong + earlier.sum(it => it.wrong)
  if @wrong * 3 >= @first_attempts and all_wrong * 3 >= all_attempts { @is_unclear = true }
}
