// How staff acknowledge a notice.
import calls { Seen }
import server/backend { Tx, User }
import server/private_rows { Private }
import ./access
import ./roles { Role }
import ./saved/answer_rows { Acknowledgement, Answer, FirstAttempt }
import ./saved/notice_rows { Version }
import ./saved/tally_rows { Tally }
import ./state { State }

const changed_meanwhile = "This notice has just changed. Read it again before you answer."

// Saves one try, and returns whether the notice is now acknowledged.
export mutation pick(
  user: User,
  edit db: State,
  edit tx: Tx,
  id: Text,
  seen: Seen<Version>,
  choice: Int,
) -> Bool {
  spec was = (old db).answer(id, user.id)
  spec had_acknowledged = was?.acknowledgement is not none

  // The rules would all hold if every pick were refused, so this says just when one is accepted.
  claim succeeds
    == (user.role < Role.manager.rank()
      and (old db).is_addressed_to(id, user.id)
      and (old db).notices.row(id) is some(saved)
      and not saved.is_archived
      and (had_acknowledged
        or (seen.value.is_that_of(saved)
          and any offered in saved.wording.choices { offered.id == choice })))

  // Nobody learns whether a choice is right without its being saved as a try.
  claim if succeeds and not had_acknowledged {
    result == (db.right_choice(id) == choice)
      and db.answer(id, user.id) is some(answer)
      and answer.first.choice == (was?.first.choice else choice)
      and if result {
        answer.acknowledgement == Acknowledgement { choice, at: tx.now, round: seen.value.round }
      } else {
        answer.acknowledgement is none and answer.wrong_choices.has(choice)
      }
  }

  claim if succeeds and had_acknowledged { result and identical(db, old db) }

  notice = access.notice_to_answer(db, user, id)
  earlier = access.own_answer(db, user, id)
  if earlier?.acknowledgement is not none { return true }

  seen.check_unchanged(notice.version(), message: changed_meanwhile)
  if not notice.wording.has_choice(choice) { fail calls.invalid("Pick one of the choices.") }

  is_right = access.is_right(db, id, choice)
  var answer = earlier else Answer {
    first: FirstAttempt { notice_id: id, round: notice.round(), choice, is_wrong: not is_right },
  }

  if earlier is none { count(edit db, answer.first) }

  if is_right {
    answer.acknowledgement = Acknowledgement { choice, at: tx.now, round: notice.round() }
  } else if not answer.wrong_choices.has(choice) {
    answer.wrong_choices.push(choice)
  }

  spec made = answer
  db.answers.put((id, user.id), Private(user.id, answer))

  // The proofs of the rules need to know what's inside the saved row.
  prove identical(db.answer(id, user.id), some(made))
  is_right
}

fn count(edit db: State, first: FirstAttempt) {
  key = (first.notice_id, first.round)
  var tally = db.tallies.get(key) else Tally {}
  tally.count(first.is_wrong, db.tallies.all().under(first.notice_id).before(key).values())
  db.tallies.put(key, tally)
}
