// What's saved about one person's tries at one notice's question.

// `notice_id` and `round` are the key of the tally that counts it.
pub data FirstAttempt { notice_id: Text, round: Int, choice: Int, is_wrong: Bool }

// `choice` is the right one, which they've picked. `round` is how many clarifications the notice
// had then, which an earlier release didn't save.
pub data Acknowledgement { choice: Int, at: Moment, round: Int? = none }

pub data Answer {
  first: FirstAttempt,
  wrong_choices: List<Int> = [],
  acknowledgement: Acknowledgement? = none,
}
