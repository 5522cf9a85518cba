// What each rule in state.stet means. A rule compares the State `before` a change and `after` it.
import server/private_rows { Private }
import server/saved_state { Tx }
import ./roles
import ./saved/answer_rows { Answer }
import ./saved/comment_rows { Comment }
import ./saved/notice_rows { Notice, Revision }
import ./state { State }

pub fn only_managers_give_names(before: State, after: State, tx: Tx) -> Bool {
  roles.is_manager(tx.role) or after.names.all_changes(before.names, (_, _, _) => false)
}

pub fn only_managers_manage(before: State, after: State, tx: Tx) -> Bool {
  roles.is_manager(tx.role)
    or (after.notices.all_changes(before.notices, (_, _, _) => false)
      and after.right_choices.all_changes(before.right_choices, (_, _, _) => false)
      and after.teams.all_changes(before.teams, (_, _, _) => false)
      and after.team_of.all_changes(before.team_of, (_, _, _) => false))
}

pub fn posted_in_own_name(before: State, after: State, tx: Tx) -> Bool {
  after.notices.all_new_values(before.notices, notice => notice.writer_id, id => id == tx.user_id)
}

pub fn clarified_in_own_name(before: State, after: State, tx: Tx) -> Bool {
  after.notices.all_changes(before.notices, (_, old_notice, new_notice) => {
    later = new_notice?.clarifications else return true
    earlier_count = min(old_notice?.clarifications.size else 0, later.size)
    later[earlier_count..].all(added => added.writer_id == tx.user_id)
  })
}

// Changing someone's words counts as writing in their name, so whoever corrects a reply signs it.
pub fn discussed_in_own_name(before: State, after: State, tx: Tx) -> Bool {
  after.comments.all_changes(before.comments, (_, old_comment, new_comment) => {
    Comment { text, asker_id, reply, .. } = new_comment else return true
    is_as_asked = old_comment?.text == text and old_comment?.asker_id == asker_id
    (is_as_asked or asker_id == tx.user_id)
      and (reply == old_comment?.reply or reply?.writer_id == tx.user_id)
  })
}

pub fn only_writers_rewrite(before: State, after: State, tx: Tx) -> Bool {
  roles.is_admin(tx.role)
    or (after.notices.all_changes(before.notices, (_, old_notice, new_notice) => {
      notice = old_notice else return true
      notice.writer_id == tx.user_id
        or (new_notice?.wording == notice.wording
          and new_notice?.addressing == notice.addressing
          and new_notice?.writer_id == notice.writer_id
          and new_notice?.replaced_by == notice.replaced_by)
    })
      and after.right_choices.all_changes(before.right_choices, (id, _, _) => {
        notice = before.notices.get(id) else return true
        notice.writer_id == tx.user_id
      }))
}

// A list that hasn't changed is let be, since an earlier release allowed repeats.
pub fn teams_are_listed_once(before: State, after: State) -> Bool {
  after.notices.all_new_values(
    before.notices,
    notice => notice.addressing.team_ids,
    ids => Set.of(ids).size == ids.size,
  )
}

// Two choices that shared an id would both be right. Either table can break this, so both are
// looked at.
pub fn one_choice_is_right(before: State, after: State) -> Bool {
  after.notices.all_changes(before.notices, (id, old_notice, new_notice) => {
    old_notice?.wording == new_notice?.wording or offers_right_choice(after, id)
  })
    and after.right_choices.all_changes(
      before.right_choices,
      (id, _, _) => offers_right_choice(after, id),
    )
}

fn offers_right_choice(db: State, id: Str) -> Bool {
  notice = db.notices.get(id) else return true
  right_choice = inside(db.right_choices.get(id)) else return false
  notice.wording.choices.count(choice => choice.id == right_choice) == 1
}

// Removing a notice counts as changing its question.
pub fn tried_questions_stay(before: State, after: State) -> Bool {
  after.notices.all_changes(before.notices, (id, old_notice, new_notice) => {
    old_notice is none or old_notice?.wording == new_notice?.wording or not after.has_been_tried(id)
  })
    and after.right_choices.all_changes(before.right_choices, (id, old_choice, _) => {
      old_choice is none or not after.has_been_tried(id)
    })
}

// That holds even if nobody tried it. A Notice's type keeps a replaced one in the archive.
pub fn replaced_editions_stay(before: State, after: State) -> Bool {
  after.notices.all_changes(before.notices, (_, old_notice, new_notice) => {
    old_notice?.replaced_by is none or new_notice == old_notice
  })
    and after.right_choices.all_changes(
      before.right_choices,
      (id, _, _) => before.notices.get(id)?.replaced_by is none,
    )
}

// A later edition is only added in the change that replaces the latest. It then keeps its number
// and its place, and isn't removed.
pub fn editions_follow_in_order(before: State, after: State) -> Bool {
  after.notices.all_changes(before.notices, (id, old_notice, new_notice) => {
    if old_notice is some(notice) { return new_notice?.revision == notice.revision }
    Revision { edition, first_id, previous_id } = new_notice?.revision else return true
    previous = before.notices.get(previous_id) else return false
    previous.replaced_by is none
      and after.notices.get(previous_id)?.replaced_by == id
      and edition - 1 == (previous.revision?.edition else 1)
      and first_id == (previous.revision?.first_id else previous_id)
  })
}

// An edition is only replaced in the change that adds the next, which leaves the rest of it alone.
pub fn only_revising_replaces(before: State, after: State) -> Bool {
  after.notices.all_changes(before.notices, (id, old_notice, new_notice) => {
    next_id = new_notice?.replaced_by else return true
    notice = old_notice else return false
    notice.replaced_by == next_id
      or (new_notice == Notice { ..notice, is_archived: true, replaced_by: next_id }
        and not before.notices.has(next_id)
        and after.notices.get(next_id)?.revision?.previous_id == id)
  })
}

pub fn answers_are_own(before: State, after: State, tx: Tx) -> Bool {
  after.answers.all_changes(before.answers, (key, _, _) => key.1 == tx.user_id)
}

// The rule above goes by an answer's key, and the roster names its owner.
pub fn answers_are_under_their_owners(before: State, after: State) -> Bool {
  after.answers.all_changes(before.answers, (key, _, row) => row is none or row?.owner == key.1)
}

// This doesn't call access.stet, or a mistake there would change the rule along with the code.
pub fn only_its_staff_answer(before: State, after: State, tx: Tx) -> Bool {
  after.answers.all_changes(before.answers, (key, _, _) => is_on_callers_board(before, tx, key.0))
}

fn is_on_callers_board(db: State, tx: Tx, id: Str) -> Bool {
  notice = db.notices.get(id) else return false
  (team_ids, own_team) = (notice.addressing.team_ids, db.team_of.get(tx.user_id))
  not roles.is_manager(tx.role)
    and not notice.is_archived
    and (team_ids.is_empty() or team_ids.any(team_id => own_team == team_id))
}

// A first attempt is never changed or removed, and nor is an acknowledgement.
pub fn answers_stay(before: State, after: State) -> Bool {
  after.answers.all_changes(before.answers, (_, old_row, new_row) => {
    earlier = inside(old_row) else return true
    answer = inside(new_row) else return false
    answer.first == earlier.first
      and (earlier.acknowledgement is none or answer.acknowledgement == earlier.acknowledgement)
  })
}

// A new first attempt is wrong unless it's of the right choice, and a new acknowledgement is of
// that choice.
pub fn marked_truly(before: State, after: State) -> Bool {
  after.answers.all_changes(before.answers, (key, old_row, new_row) => {
    Answer { first, acknowledgement, .. } = inside(new_row) else return true
    right_choice = inside(after.right_choices.get(key.0))
    (old_row is not none or first.is_wrong == (right_choice != first.choice))
      and (acknowledgement == inside(old_row)?.acknowledgement
        or acknowledgement?.choice == right_choice)
  })
}

// A right first attempt acknowledges at once. Nor is a later right pick saved among someone's wrong
// choices, which their screen would stop them from picking again.
pub fn right_picks_acknowledge(before: State, after: State) -> Bool {
  after.answers.all_changes(before.answers, (key, old_row, new_row) => {
    answer = inside(new_row) else return true
    right_choice = inside(after.right_choices.get(key.0)) else return true
    was_ruled_out = inside(old_row) is some(earlier) and earlier.wrong_choices.has(right_choice)
    (old_row is not none
        or (answer.first.choice == right_choice) == (answer.acknowledgement is not none))
      and (was_ruled_out or not answer.wrong_choices.has(right_choice))
  })
}

pub fn counted_in_current_round(before: State, after: State) -> Bool {
  after.answers.all_changes(before.answers, (key, old_row, new_row) => {
    first = inside(new_row)?.first else return true
    old_row is not none
      or (first.notice_id == key.0 and after.notices.get(key.0)?.clarifications.size == first.round)
  })
}

// That's a third of the round's first attempts, and also of all the notice's.
pub fn unclear_at_a_third(before: State, after: State) -> Bool {
  after.tallies.all_changes(before.tallies, (key, old_tally, new_tally) => {
    tally = new_tally else return false
    earlier = before.tallies.all().under(key.0).before(key).values()
    all_wrong = tally.wrong + earlier.sum(it => it.wrong)
    all_attempts = tally.first_attempts + earlier.sum(it => it.first_attempts)
    is_a_third =
      tally.wrong > 0 and tally.wrong * 3 >= tally.first_attempts and all_wrong * 3 >= all_attempts
    tally.is_unclear == (is_a_third or old_tally?.is_unclear == true)
  })
}

// Whether the notice is marked unclear. The queries claim that this is what they send managers.
pub fn is_marked(db: State, id: Str) -> Bool {
  notice = db.notices.get(id) else return false
  db.tallies.get((id, notice.clarifications.size))?.is_unclear == true
}

// Posting, editing, archiving or deleting a notice neither sets its mark nor clears it.
pub fn only_clarifying_clears_the_mark(before: State, after: State) -> Bool {
  after.notices.all_changes(before.notices, (id, old_notice, new_notice) => {
    is_clarified =
      (new_notice?.clarifications.size else 0) > (old_notice?.clarifications.size else 0)
    is_marked(after, id) == (is_marked(before, id) and not is_clarified)
  })
}

// Otherwise a new notice, or a clarification, could begin a round that's already marked. Any of
// three tables can break this.
pub fn tallies_are_of_begun_rounds(before: State, after: State) -> Bool {
  after.tallies.all_changes(
    before.tallies,
    (key, _, tally) => tally is none or has_begun(after, key),
  )
    and after.notices.all_changes(before.notices, (id, old_notice, new_notice) => {
      earlier = old_notice else return true
      later = new_notice else return not before.has_been_tried(id)
      later.clarifications.size >= earlier.clarifications.size
    })
    and after.answers.all_changes(before.answers, (_, _, row) => row is not none)
}

// Whether a notice has been tried, and has reached this round.
fn has_begun(db: State, key: (Text, Int)) -> Bool {
  claim result == db.has_begun(key.0, key.1)

  (id, round) = key
  db.has_been_tried(id)
    and db.notices.get(id) is some(notice)
    and round <= notice.clarifications.size
}

pub fn clarifications_stay(before: State, after: State) -> Bool {
  after.notices.all_changes(before.notices, (_, old_notice, new_notice) => {
    earlier = old_notice?.clarifications else return true
    later = new_notice?.clarifications else return true
    later.size >= earlier.size and later[..earlier.size] == earlier
  })
}

// They can only ask about a notice that's on their board, and take that back until it has a reply.
pub fn staff_only_ask(before: State, after: State, tx: Tx) -> Bool {
  roles.is_manager(tx.role)
    or after.comments.all_changes(before.comments, (key, old_comment, new_comment) => {
      if old_comment is some(asked) and (asked.asker_id != tx.user_id or asked.reply is not none) {
        return false
      }

      comment = new_comment else return true
      comment.asker_id == tx.user_id
        and comment.reply is none
        and not comment.is_shared
        and is_on_callers_board(before, tx, key.0)
    })
}

// A comment is only shared in the change that switches on Show to all for it. main.stet claims that
// only a call to `sharing.set_shared` can do that.
pub fn only_its_switch_shares(before: State, after: State) -> Bool {
  after.comments.all_changes(before.comments, (key, old_comment, new_comment) => {
    new_comment?.is_shared != true
      or old_comment?.is_shared == true
      or (after.show_to_all.times > before.show_to_all.times and after.show_to_all.last_for == key)
  })
}

// So a discussion only keeps growing while managers keep replying. A comment that was already
// waiting is let be, since an earlier release had no limit.
pub fn few_comments_wait(before: State, after: State) -> Bool {
  after.comments.all_changes(before.comments, (key, old_comment, new_comment) => {
    Comment { asker_id, reply, .. } = new_comment else return true
    was_waiting = old_comment?.asker_id == asker_id and old_comment?.reply is none
    reply is not none
      or was_waiting
      or after.comments.count_by(it => it.waiting, (key.0, asker_id)) <= 10
  })
}

// The key of the tally that counts this answer. A row's owner can always read it, but a proof of a
// total needs a function that can't panic.
pub fn tally_key(row: Private<Answer>) -> (Text, Int) {
  answer = row.read(private_rows.read_as(row.owner)) else return ("", 0)
  (answer.first.notice_id, answer.first.round)
}

// What this answer adds to its tally's count of wrong first attempts.
pub fn wrong_count(row: Private<Answer>) -> Int {
  answer = row.read(private_rows.read_as(row.owner)) else return 0
  if answer.first.is_wrong { 1 } else { 0 }
}

// The rules look inside everyone's rows, and only ever answer yes or no.
fn inside<T: Copy + Owned>(row: Private<T>?) -> T? {
  stored = try row
  stored.read(private_rows.read_as(stored.owner))
}
