// What's saved about one person's tries at one notice's question.

// `notice_id` and `round` are the key of the tally that counts it.
pub data FirstAttempt { notice_id: Text, round: Int, choice: Int, is_wrong: Bool }

// `choice` is the right one, which they've picked.
pub data Acknowledgement { choice: Int, at: Moment }

pub data Answer {
  first: FirstAttempt,
  wrong_choices: List<Int> = [],
  acknowledgement: Acknowledgement? = none,
}
