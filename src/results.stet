// What the first attempts at a question tell a manager. These are totals, with no names.
import ./access
import ./roles { Manager }
import ./saved/answer_rows { FirstAttempt }
import ./saved/notice_rows { Choice }
import ./state { State }

pub data ChoiceCount { key id: Int, text: Text, is_right: Bool, first_attempts: Int }

pub data Breakdown {
  first_attempts: Int,
  wrong: Int,
  counts: List<ChoiceCount>,
  most_misleading: List<ChoiceCount>,
}

// `rounds` has the notice as it was posted, and then as it was after each clarification.
pub data Results { overall: Breakdown, rounds: List<Breakdown> }

export query of(manager: Manager, db: State, id: Text) -> Results {
  claim succeeds == (db.notices.row(id) is not none)
  claim if succeeds and db.notices.row(id) is some(saved) {
    result.overall.describes(saved.wording.choices, db.right_choice(id), db.first_attempts(id))
      and result.rounds.size == saved.clarifications.size + 1
      and every round in 0..result.rounds.size {
        result.rounds[round].describes(
          saved.wording.choices,
          db.right_choice(id),
          db.first_attempts(id).filter(attempt => attempt.round == round),
        )
      }
  }

  notice = access.managed_notice(db, manager, id)
  attempts = access.first_attempts(db, manager, id)
  (choices, right_choice) = (notice.wording.choices, access.right_choice(db, manager, id))
  Results {
    overall: break_down(choices, right_choice, attempts),
    rounds: List.filled_by(notice.round() + 1, round => {
      break_down(choices, right_choice, attempts.filter(attempt => attempt.round == round))
    }),
  }
}

// Each figure is a count of these attempts, and the choices are in the question's order.
spec fn Breakdown.describes(
  self,
  choices: [Choice],
  right_choice: Int?,
  attempts: [FirstAttempt],
) -> Bool {
  @first_attempts == attempts.size
    and @wrong == attempts.count(attempt => attempt.is_wrong)
    and @counts.size == choices.size
    and (every i in 0..choices.size {
      @counts[i].id == choices[i].id
        and @counts[i].text == choices[i].text
        and @counts[i].is_right == (right_choice == choices[i].id)
        and @counts[i].first_attempts == attempts.count(attempt => attempt.choice == choices[i].id)
    })
    and are_most_misleading(@most_misleading, @counts)
}

// Every choice that drew the most is named, and no other is.
spec fn are_most_misleading(named: [ChoiceCount], counts: [ChoiceCount]) -> Bool {
  (every count in named { counts.has(count) and drew_the_most(count, counts) })
    and every count in counts {
      if drew_the_most(count, counts) { named.has(count) }
    }
}

spec fn drew_the_most(count: ChoiceCount, counts: [ChoiceCount]) -> Bool {
  not count.is_right and count.first_attempts > 0 and every other in counts {
    other.is_right or other.first_attempts <= count.first_attempts
  }
}

fn break_down(choices: [Choice], right_choice: Int?, attempts: [FirstAttempt]) -> Breakdown {
  claim result.describes(choices, right_choice, attempts)

  counts = choices.map(choice => ChoiceCount {
    id: choice.id,
    text: choice.text,
    is_right: right_choice == choice.id,
    first_attempts: attempts.count(attempt => attempt.choice == choice.id),
  })

  Breakdown {
    first_attempts: attempts.size,
    wrong: attempts.count(attempt => attempt.is_wrong),
    most_misleading: most_misleading(counts),
    counts,
  }
}

// The wrong choice that drew the most first attempts, or all of those that tie.
fn most_misleading(counts: [ChoiceCount]) -> List<ChoiceCount> {
  claim are_most_misleading(result, counts)

  // A manager is never left with nothing to go on when somebody has been misled.
  claim if any count in counts { not count.is_right and count.first_attempts > 0 } {
    result.size > 0
  }

  // For that claim, the wrong choice with the highest count is always named.
  spec highest = counts.filter(count => not count.is_right).max_by(count => count.first_attempts)
  prove if highest is some(top) and top.first_attempts > 0 {
    counts.has(top) and drew_the_most(top, counts)
  }

  counts.filter(count => {
    not count.is_right
      and count.first_attempts > 0
      and counts.all(other => other.is_right or other.first_attempts <= count.first_attempts)
  })
}
