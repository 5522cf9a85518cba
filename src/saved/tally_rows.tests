// The rule, worked out the slow way: was there ever a moment when a third were wrong, both of those
// since the last clarification and of them all?
fn ever_reached_a_third(before: [Bool], since: [Bool]) -> Bool {
  var all = List<Bool>()
  all.extend(before)
  for made in 1..=since.size {
    all.push(since[made - 1])
    if is_a_third(since[..made]) and is_a_third(all) { return true }
  }

  false
}

fn is_a_third(were_wrong: [Bool]) -> Bool {
  were_wrong.count(it => not it) <= 2 * were_wrong.count(it => it)
}

test "a tally is unclear just when a third were ever wrong, both in its round and overall" (
  rounds: List<List<Bool>>,
) {
  var earlier = List<Tally>(), before = List<Bool>()
  for were_wrong in rounds {
    var tally = Tally {}
    for is_wrong in were_wrong { tally.count(is_wrong, earlier) }
    expect tally.is_unclear == ever_reached_a_third(before, were_wrong)
    earlier.push(tally)
    before.extend(were_wrong)
  }
}
