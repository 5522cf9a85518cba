// What's saved about one person's tries at one notice's question.

pub data FirstAttempt { choice: Int, is_wrong: Bool }

// `choice` is the right one, which they've picked.
pub data Acknowledgement { choice: Int, at: Moment }

pub data Answer {
  first: FirstAttempt,
  wrong_choices: List<Int> = [],
  acknowledgement: Acknowledgement? = none,
}
