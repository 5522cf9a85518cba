// What the first attempts at a question tell a manager. These are totals, with no names.
import ./access
import ./roles { Manager }
import ./saved/answer_rows { FirstAttempt }
import ./saved/notice_rows { Choice }
import ./state { State }

pub data ChoiceCount { key id: Int, text: Text, is_right: Bool, first_attempts: Int }

pub data Breakdown {
  first_attempts: Int,
  wrong: Int,
  counts: List<ChoiceCount>,
  most_misleading: List<ChoiceCount>,
}

// `rounds` has the notice as it was posted, and then as it was after each clarification.
pub data Results { overall: Breakdown, rounds: List<Breakdown> }

export query of(manager: Manager, db: State, id: Text) -> Results {
  notice = access.managed_notice(db, manager, id)
  attempts = access.first_attempts(db, manager, id)
  (choices, right_choice) = (notice.wording.choices, access.right_choice(db, manager, id))
  Results {
    overall: break_down(choices, right_choice, attempts),
    rounds: List.filled_by(notice.round() + 1, round => {
      break_down(choices, right_choice, attempts.filter(attempt => attempt.round == round))
    }),
  }
}

fn break_down(choices: [Choice], right_choice: Int?, attempts: [FirstAttempt]) -> Breakdown {
  counts = choices.map(choice => ChoiceCount {
    id: choice.id,
    text: choice.text,
    is_right: right_choice == choice.id,
    first_attempts: attempts.count(attempt => attempt.choice == choice.id),
  })

  Breakdown {
    first_attempts: attempts.size,
    wrong: attempts.count(attempt => attempt.is_wrong),
    most_misleading: most_misleading(counts),
    counts,
  }
}

// The wrong choice that drew the most first attempts, or all of those that tie.
fn most_misleading(counts: [ChoiceCount]) -> List<ChoiceCount> {
  claim every named in result {
    counts.has(named) and not named.is_right and named.first_attempts > 0
  }

  claim every named in result {
    every other in counts {
      other.is_right or other.first_attempts <= named.first_attempts
    }
  }

  counts.filter(count => {
    not count.is_right
      and count.first_attempts > 0
      and counts.all(other => other.is_right or other.first_attempts <= count.first_attempts)
  })
}
