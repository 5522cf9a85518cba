// Proves that what staff are sent doesn't depend on a right choice, a colleague's answer, a count
// of first attempts or the unclear mark. Each proof calls the real export on two versions of the
// data, and compares the replies or the refusals. Nothing runs this code. Add a proof for each
// export that staff can call.
import calls { Edit, Seen }
import server/backend { Tx, User }
import ./account
import ./answering
import ./board
import ./discussion
import ./news
import ./posting { Details, Original }
import ./reading
import ./roles { Manager, Role }
import ./saved/news_rows { Stamp }
import ./saved/notice_rows { Message, Version }
import ./state { State }

// `user` is a member of staff, and the two differ only in what's hidden from them. They may see
// their own answers.
spec fn look_alike(one: State, other: State, user: User) -> Bool {
  State { right_choices, answers, tallies, .. } = other
  user.role < Role.manager.rank()
    and identical(other, State { ..one, right_choices, answers, tallies })
    and every id: Text {
      identical(one.answers.row((id, user.id)), answers.row((id, user.id)))
    }
}

type Outcome<T, E> = replied(T) | refused(E)

fn outcome<T, E>(call: fn() -> T fails E) -> Outcome<T, E> {
  :replied(call() catch refusal { return :refused(refusal) })
}

// ## Queries

fn replies_agree<T, E>(one: State, other: State, query: fn(State) -> T fails E) -> ProofOnly<Bool> {
  (first, second) = (outcome(() => query(one)), outcome(() => query(other)))
  proof_only(identical(first, second))
}

pub fn notice_tells_nothing(one: State, other: State, user: User, id: Text) -> ProofOnly<Bool>
    fails nothing {
  proved require look_alike(one, other, user)
  claim result

  replies_agree(one, other, db => reading.open(user, db, id))
}

pub fn discussion_tells_nothing(one: State, other: State, user: User, id: Text) -> ProofOnly<Bool>
    fails nothing {
  proved require look_alike(one, other, user)
  claim result

  replies_agree(one, other, db => discussion.of(user, db, id))
}

pub fn board_tells_nothing(one: State, other: State, user: User) -> ProofOnly<Bool> fails nothing {
  proved require look_alike(one, other, user)
  claim result

  replies_agree(one, other, db => board.mine(user, db))
}

pub fn archive_tells_nothing(one: State, other: State, user: User) -> ProofOnly<Bool>
    fails nothing {
  proved require look_alike(one, other, user)
  claim result

  replies_agree(one, other, db => board.archived(user, db))
}

pub fn archive_dot_tells_nothing(one: State, other: State, user: User) -> ProofOnly<Bool>
    fails nothing {
  proved require look_alike(one, other, user)
  claim result

  replies_agree(one, other, db => board.archive_has_news(user, db))
}

pub fn account_tells_nothing(one: State, other: State, user: User) -> ProofOnly<Bool>
    fails nothing {
  proved require look_alike(one, other, user)
  claim result

  replies_agree(one, other, db => (account.me(user, db), account.has_no_accounts(db)))
}

// ## Mutations
// These also leave the two looking alike, so that no later query can tell them apart either.

// Returns what the caller is sent, and the data afterward.
fn try_out<T, E>(
  db: State,
  tx: Tx,
  mutation: fn(edit State, edit Tx) -> T fails E,
) -> (Outcome<T, E>, State) {
  var after = copy db, own_tx = copy tx

  // allow(lost-edit): each run starts from the same Tx, so that new ids agree.
  sent = outcome(() => mutation(edit after, edit own_tx))
  (sent, after)
}

fn changes_agree<T, E>(
  one: State,
  other: State,
  user: User,
  tx: Tx,
  mutation: fn(edit State, edit Tx) -> T fails E,
) -> ProofOnly<Bool> {
  (first, one_after) = try_out(one, tx, mutation)
  (second, other_after) = try_out(other, tx, mutation)
  proof_only(identical(first, second) and look_alike(one_after, other_after, user))
}

pub fn marking_read_tells_nothing(
  one: State,
  other: State,
  user: User,
  tx: Tx,
  id: Text,
  through: Stamp,
) -> ProofOnly<Bool> fails nothing {
  proved require look_alike(one, other, user)
  claim result

  changes_agree(one, other, user, tx, (db, _) => news.mark_read(user, edit db, id, through))
}

pub fn removing_tells_nothing(
  one: State,
  other: State,
  user: User,
  tx: Tx,
  id: Text,
  comment_id: Text,
  seen: Seen<Message?>,
) -> ProofOnly<Bool> fails nothing {
  proved require look_alike(one, other, user)
  claim result

  changes_agree(
    one,
    other,
    user,
    tx,
    (db, _) => discussion.remove(user, edit db, id, comment_id, seen),
  )
}

pub fn asking_tells_nothing(
  one: State,
  other: State,
  user: User,
  tx: Tx,
  id: Text,
  text: Message,
) -> ProofOnly<Bool> fails nothing {
  proved require look_alike(one, other, user)
  claim result

  changes_agree(
    one,
    other,
    user,
    tx,
    (db, own_tx) => discussion.ask(user, edit db, edit own_tx, id, text),
  )
}

// Whether a pick is refused, and in what words, doesn't depend on whether it's right.
pub fn refused_pick_tells_nothing(
  one: State,
  other: State,
  user: User,
  tx: Tx,
  id: Text,
  seen: Seen<Version>,
  choice: Int,
) -> ProofOnly<Bool> fails nothing {
  proved require look_alike(one, other, user)
  claim result

  (first, _) =
    try_out(one, tx, (db, own_tx) => answering.pick(user, edit db, edit own_tx, id, seen, choice))
  (second, _) =
    try_out(other, tx, (db, own_tx) => answering.pick(user, edit db, edit own_tx, id, seen, choice))
  proof_only(first is :replied(_) or identical(first, second))
}

// A pick tells whether that choice is right. A wrong one gives no hint of which other choice is.
pub fn pick_tells_only_of_its_choice(
  one: State,
  other: State,
  user: User,
  tx: Tx,
  id: Text,
  seen: Seen<Version>,
  choice: Int,
) -> ProofOnly<Bool> fails nothing {
  proved require look_alike(one, other, user)
  proved require (one.right_choice(id) == choice) == (other.right_choice(id) == choice)
  claim result

  changes_agree(
    one,
    other,
    user,
    tx,
    (db, own_tx) => answering.pick(user, edit db, edit own_tx, id, seen, choice),
  )
}

// ## Where a right choice comes in
// Whichever choice a manager marks as right, what's saved looks the same to staff.

pub fn posting_hides_the_right_choice(
  db: State,
  manager: Manager,
  reader: User,
  tx: Tx,
  typed: Details,
  right_choice: Int?,
) -> ProofOnly<Bool> fails nothing {
  proved require reader.role < Role.manager.rank()
  claim result

  retyped = Details { ..typed, right_choice }
  (first, one) =
    try_out(db, tx, (own_db, own_tx) => posting.post(manager, edit own_db, edit own_tx, typed))
  (second, other) =
    try_out(db, tx, (own_db, own_tx) => posting.post(manager, edit own_db, edit own_tx, retyped))
  proof_only(first is :refused(_) or second is :refused(_) or look_alike(one, other, reader))
}

pub fn editing_hides_the_right_choice(
  one: State,
  other: State,
  manager: Manager,
  reader: User,
  tx: Tx,
  id: Text,
  seen: (Details, Details),
  typed: Details,
  right_choice: Int?,
) -> ProofOnly<Bool> fails nothing {
  proved require look_alike(one, other, reader)
  claim result

  (change, other_change) =
    (Edit.of(seen.0, typed), Edit.of(seen.1, Details { ..typed, right_choice }))
  (first, one_after) =
    try_out(one, tx, (db, own_tx) => posting.update(manager, edit db, edit own_tx, id, change))
  (second, other_after) = try_out(
    other,
    tx,
    (db, own_tx) => posting.update(manager, edit db, edit own_tx, id, other_change),
  )
  proof_only(
    first is :refused(_) or second is :refused(_) or look_alike(one_after, other_after, reader)
  )
}

pub fn revising_hides_the_right_choice(
  one: State,
  other: State,
  manager: Manager,
  reader: User,
  tx: Tx,
  id: Text,
  seen: (Seen<Original>, Seen<Original>),
  typed: Details,
  right_choice: Int?,
) -> ProofOnly<Bool> fails nothing {
  proved require look_alike(one, other, reader)
  claim result

  retyped = Details { ..typed, right_choice }
  (first, one_after) = try_out(
    one,
    tx,
    (db, own_tx) => posting.revise(manager, edit db, edit own_tx, id, seen.0, typed),
  )
  (second, other_after) = try_out(
    other,
    tx,
    (db, own_tx) => posting.revise(manager, edit db, edit own_tx, id, seen.1, retyped),
  )
  proof_only(
    first is :refused(_) or second is :refused(_) or look_alike(one_after, other_after, reader)
  )
}

// ## Comments

// What a colleague has asked could give the right choice away. A proof can't compare two walks of
// the comments, so this looks at one reply, and access.tests compares two.
pub fn comments_are_held_back(db: State, user: User, id: Text) -> ProofOnly<Bool> fails nothing {
  proved require user.role < Role.manager.rank() and db.acknowledged_at(id, user.id) is none
  claim result

  sent = discussion.of(user, db, id) catch _ { return proof_only(not db.is_readable_by(id, user)) }
  proof_only(
    db.is_readable_by(id, user) and every thread in sent.threads {
      db.comments.row((id, thread.id)) is some(saved)
        and (saved.is_shared or saved.asker_id == user.id)
        and thread.asked.text == saved.text
        and thread.reply?.text == saved.reply?.text
    }
  )
}
