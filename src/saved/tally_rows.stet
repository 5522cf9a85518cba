// The count that marks a notice unclear. A notice has one for each round: round 0 lasts until its
// first clarification, and each clarification begins the next.

pub data Tally { first_attempts: Size = 0, wrong: Size = 0, is_unclear: Bool = false }

pub fn Tally.count(edit self, is_wrong: Bool) {
  // Right answers never hide a mark that the manager hasn't dealt with.
  claim if old @is_unclear { @is_unclear }

  // A notice that nobody has got wrong isn't marked.
  claim if @wrong == 0 { @is_unclear == old @is_unclear }

  @first_attempts += 1
  if is_wrong { @wrong += 1 }
  if @wrong * 3 >= @first_attempts { @is_unclear = true }
}
