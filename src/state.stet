// What the server saves, and the rules that it follows. Rows are held in memory, and each change is
// synced to a log on disk before the reply is sent.
import server/backend { User }
import server/members
import server/private_rows { Private }
import server/saved_state
import server/store
import ../share/limits
import ./roles { Role }
import ./rules
import ./saved/answer_rows { Answer, FirstAttempt }
import ./saved/comment_rows { Comment, ShowToAll }
import ./saved/news_rows { Stamp }
import ./saved/notice_rows { Notice }
import ./saved/tally_rows { Tally }

// A form shows the message that follows each `where`.
pub type UserName = Text where limits.fits(it, 100), "Enter a name of up to 100 characters."

pub type TeamName = Text where limits.fits(it, 40), "Enter a name of up to 40 characters."

// main.stet lists the only functions that can look inside a `Private` row.
pub type State {
  // By user id. Show these to others, and not email addresses.
  pub names: store.Table<Text, UserName> = store.Table(),
  pub teams: store.Table<Text, TeamName> = store.Table(),  // by id
  pub team_of: store.Table<Text, Text> = store.Table(),    // a team's id, by user id
  pub notices: Notices = store.Table(),                    // by each edition's id
  // The id of each notice's right choice, which its writer owns.
  pub right_choices: store.Table<Text, Private<Int>> = store.Table(),
  // By the notice's id, and then that of the person who owns the answer.
  pub answers: store.Table<(Text, Text), Private<Answer>> = store.Table(),
  // By the notice's id, and then the round.
  pub tallies: store.Table<(Text, Int), Tally> = store.Table(),
  // By the notice's id, and then the comment's.
  pub comments: Comments = store.Table(),
  pub show_to_all: ShowToAll = ShowToAll(),
  // The last news that someone has read, by the notice's id and then theirs.
  pub last_read: store.Table<(Text, Text), Stamp> = store.Table(),
  // What an earlier release saved in place of `last_read`, which was only that news's time.
  pub read_through: store.Table<(Text, Text), Moment> = store.Table(),
}

pub State is store.Tables

pub type Notices = store.Table<Text, Notice, store.InMemory, NoticeIndexes>

// `editions` goes by the first edition's id, and then the number.
pub data NoticeIndexes { editions: store.Index<(Text, Int)> }

pub NoticeIndexes is store.Indexes<Text, Notice> {
  fn add_keys(edit self, id: Text, notice: Notice) {
    @editions.add((notice.first_id(id), notice.edition()))
  }
}

pub type Comments = store.Table<(Text, Text), Comment, store.InMemory, CommentIndexes>

// `waiting` has the comments with no reply, by the notice's id and then the asker's.
pub data CommentIndexes { waiting: store.Index<(Text, Text)> }

pub CommentIndexes is store.Indexes<(Text, Text), Comment> {
  fn add_keys(edit self, key: (Text, Text), comment: Comment) {
    if comment.reply is none { @waiting.add((key.0, comment.asker_id)) }
  }
}

pub fn State.team_name_of(self, user_id: Str) -> TeamName? { @teams.get(try @team_of.get(user_id)) }

// The ids of all this notice's editions, oldest first.
pub fn State.edition_ids(self, id: Str, notice: Notice) -> List<Text> {
  @notices.all_by(it => it.editions).under(notice.first_id(id)).keys()
}

pub fn State.has_been_tried(self, notice_id: Str) -> Bool {
  // The rules and the code both call this, so only this claim would notice a mistake in it.
  claim result == @is_answered(notice_id)

  @answers.count_under(notice_id) > 0
}

// ## For claims
// These never run, so they can look inside any row. They share no code with what they judge.

pub spec fn State.is_addressed_to(self, id: Str, person_id: Str) -> Bool {
  team_ids = @notices.row(id)?.addressing.team_ids else return false
  team_ids.size == 0 or any team_id in team_ids { @team_of.row(person_id) == team_id }
}

pub spec fn State.is_readable_by(self, id: Str, user: User) -> Bool {
  @notices.row(id) is not none
    and (user.role >= Role.manager.rank() or @is_addressed_to(id, user.id))
}

pub spec fn State.is_marked_for(self, id: Str, user: User) -> Bool {
  user.role >= Role.manager.rank() and rules.is_marked(self, id)
}

pub spec fn State.answer(self, id: Str, person_id: Str) -> Answer? {
  row = try @answers.row((id, person_id))
  row.read(private_rows.read_as(row.owner))
}

pub spec fn State.acknowledged_at(self, id: Str, person_id: Str) -> Moment? {
  @answer(id, person_id)?.acknowledgement?.at
}

pub spec fn State.first_attempts(self, id: Str) -> [FirstAttempt] {
  @answers.entries()
    .filter(((key, _)) => key.0 == id)
    .filter_map(((_, row)) => row.read(private_rows.read_as(row.owner))?.first)
}

pub spec fn State.right_choice(self, id: Str) -> Int? {
  row = try @right_choices.row(id)
  row.read(private_rows.read_as(row.owner))
}

// Facts about all the rows, which other proofs rest on. `rules` proves that each change keeps them
// true, and `invariants` tests them on the rows that a release starts with.
pub spec fn State.is_valid(self) -> Bool {
  (every key: (Text, Text) {
    @answers.row(key) is none or @answers.row(key)?.owner == key.1
  }) and every key: (Text, Int) { @tallies.row(key) is none or @has_begun(key.0, key.1) }
}

// Whether a notice has been tried, and has reached this round.
pub spec fn State.has_begun(self, id: Str, round: Int) -> Bool {
  @is_answered(id) and @notices.row(id) is some(notice) and round <= notice.clarifications.size
}

spec fn State.is_answered(self, id: Str) -> Bool {
  any person_id: Text { @answers.row((id, person_id)) is not none }
}

// An edition is in the archive, replaced, unless its number is higher than that of every other
// edition of its notice. So two are never on the board together. No earlier release saved editions,
// so its rows all pass.
pub spec fn State.has_only_latest_editions_up(self) -> Bool {
  (every id: Text {
    if @notices.row(id)?.revision is some(revision) { @notices.row(revision.first_id) is not none }
  })
    and every id: Text {
      every other_id: Text {
        if id != other_id
            and @notices.row(id) is some(one)
            and @notices.row(other_id) is some(other)
            and (one.revision?.first_id else id) == (other.revision?.first_id else other_id)
            and (one.revision?.edition else 1) <= (other.revision?.edition else 1) {
          one.is_archived and one.replaced_by is not none
        }
      }
    }
}

pub proof fn new_state_is_valid() { claim State {}.is_valid() }

pub proof fn first_editions_are_latest(db: State) {
  require every id: Text { db.notices.row(id)?.revision is none }
  claim db.has_only_latest_editions_up()
}

// ## The store, and its rules

pub const database = saved_state.Database<State>.new()

// Users sign in with an email address that they've shown is theirs. Their session is in a cookie.
pub const store_options: saved_state.Options = saved_state.Options {
  members: members.Options {
    token_transport: :cookie,
    names: :confirmed_emails,
    // This lets one admin remove another who has left.
    top_role: Role.admin.rank(),
  },
}

pub State is saved_state.Stored {
  keeps_members = true
  keeps_jobs = true
  staff_role = Role.manager.rank()  // The lowest rank for an export that takes `Manager`.

  // These are checked before any change is saved, and each `proved require` shows that no mutation
  // can break its rule. rules.stet says what each means, and state.tests breaks each on purpose.
  fn rules(before: State, after: State, edit tx: saved_state.Tx) {
    // A new table won't compile until it's listed here. Give it a rule, or write `name: _`.
    State {
      names: _,
      teams: _,
      team_of: _,
      notices: _,
      right_choices: _,
      answers: _,
      tallies: _,
      comments: _,
      show_to_all: _,
      last_read: _,
      read_through: _,
    } = after

    kept_names = tx.keeps_rule(
      "only a manager can set a name",
      rules.only_managers_give_names(before, after, tx),
    )
    proved require kept_names

    kept_managing = tx.keeps_rule(
      "only a manager can change notices or teams",
      rules.only_managers_manage(before, after, tx),
    )
    proved require kept_managing

    kept_writers = tx.keeps_rule(
      "nobody can post in someone else's name",
      rules.posted_in_own_name(before, after, tx),
    )
    proved require kept_writers

    kept_clarifiers = tx.keeps_rule(
      "nobody can clarify in someone else's name",
      rules.clarified_in_own_name(before, after, tx),
    )
    proved require kept_clarifiers

    kept_speakers = tx.keeps_rule(
      "nobody can ask or reply in someone else's name",
      rules.discussed_in_own_name(before, after, tx),
    )
    proved require kept_speakers

    kept_rewriting = tx.keeps_rule(
      "only its writer or an admin can edit, revise or delete a notice",
      rules.only_writers_rewrite(before, after, tx),
    )
    proved require kept_rewriting

    kept_teams =
      tx.keeps_rule("a notice lists each team once", rules.teams_are_listed_once(before, after))
    proved require kept_teams

    kept_right_choices = tx.keeps_rule(
      "one of a question's choices is right",
      rules.one_choice_is_right(before, after),
    )
    proved require kept_right_choices

    kept_questions = tx.keeps_rule(
      "a question that has been tried can't change",
      rules.tried_questions_stay(before, after),
    )
    proved require kept_questions

    kept_replaced =
      tx.keeps_rule("a replaced edition never changes", rules.replaced_editions_stay(before, after))
    proved require kept_replaced

    kept_editions = tx.keeps_rule(
      "a new edition replaces the latest, and keeps its place",
      rules.editions_follow_in_order(before, after),
    )
    proved require kept_editions

    kept_replacing = tx.keeps_rule(
      "an edition is only replaced by its next, and is left as it was",
      rules.only_revising_replaces(before, after),
    )
    proved require kept_replacing

    kept_own_answers =
      tx.keeps_rule("nobody can answer for someone else", rules.answers_are_own(before, after, tx))
    proved require kept_own_answers

    kept_audience = tx.keeps_rule(
      "only staff answer, and only a notice that's on their board",
      rules.only_its_staff_answer(before, after, tx),
    )
    proved require kept_audience

    kept_answers = tx.keeps_rule("an answer can't be undone", rules.answers_stay(before, after))
    proved require kept_answers

    kept_marking =
      tx.keeps_rule("only the right choice acknowledges", rules.marked_truly(before, after))
    proved require kept_marking

    kept_right_picks = tx.keeps_rule(
      "the right choice always acknowledges",
      rules.right_picks_acknowledge(before, after),
    )
    proved require kept_right_picks

    kept_rounds = tx.keeps_rule(
      "a first attempt counts in the round that it's made in",
      rules.counted_in_current_round(before, after),
    )
    proved require kept_rounds

    kept_marks = tx.keeps_rule(
      "a third wrong, both in a round and overall, marks it unclear for good",
      rules.unclear_at_a_third(before, after),
    )
    proved require kept_marks

    kept_clarifications =
      tx.keeps_rule("a clarification is never changed", rules.clarifications_stay(before, after))
    proved require kept_clarifications

    kept_comments = tx.keeps_rule(
      "staff ask in their own name, and can't reply or share",
      rules.staff_only_ask(before, after, tx),
    )
    proved require kept_comments

    kept_sharing = tx.keeps_rule(
      "only its own Show to all can share a comment",
      rules.only_its_switch_shares(before, after),
    )
    proved require kept_sharing

    kept_waiting = tx.keeps_rule(
      "nobody has over ten comments on a notice waiting for a reply",
      rules.few_comments_wait(before, after),
    )
    proved require kept_waiting

    // This rests on `is_valid`, so it can't use `keeps_rule`. Only tests can skip its proof.
    clears_the_mark = rules.only_clarifying_clears_the_mark(before, after)
    tx.guard_rule("a clarification clears the mark, and nothing else does", clears_the_mark)
    if not tx.skips_proof {
      proved require if before.is_valid() { clears_the_mark }
      proved require if before.is_valid() { after.is_valid() }
      proved require if before.has_only_latest_editions_up() { after.has_only_latest_editions_up() }
    }
  }

  // These are about all the rows, so a release also tests them on the rows that it starts with.
  fn invariants(before: State, after: State, edit checks: saved_state.Checks) {
    kept_owners = checks.keeps_rule(
      "an answer is saved under its owner's id",
      rules.answers_are_under_their_owners(before, after),
    )
    proved require kept_owners

    // A person has one answer to a notice, so these keep their later tries from counting.
    attempts_add_up = after.answers.totals_match(
      before.answers,
      key: row => rules.tally_key(row),
      amount: _ => 1,
      totals: after.tallies,
      totals_before: before.tallies,
      total: tally => tally.first_attempts,
    )
    kept_attempts = checks.keeps_rule("a tally counts each first attempt once", attempts_add_up)
    proved require kept_attempts

    wrong_add_up = after.answers.totals_match(
      before.answers,
      key: row => rules.tally_key(row),
      amount: row => rules.wrong_count(row),
      totals: after.tallies,
      totals_before: before.tallies,
      total: tally => tally.wrong,
    )
    kept_wrong = checks.keeps_rule("a tally counts each wrong first attempt once", wrong_add_up)
    proved require kept_wrong

    kept_begun = checks.keeps_rule(
      "a tally is of a round that has begun",
      rules.tallies_are_of_begun_rounds(before, after),
    )
    proved require kept_begun
  }
}
