// What's saved about a notice. A form shows the message that follows each `where`.
import time
import unicode
import ../../share/limits { max_choices, min_choices }

pub type Title = Text where limits.fits(it, 120), "Give it a title of up to 120 characters."
pub type Body = Text where limits.fits(it, 5_000), "Write the notice, in up to 5,000 characters."
pub type Prompt = Text where limits.fits(it, 300), "Ask a question of up to 300 characters."
pub type ChoiceText = Text where limits.fits(it, 200), "Write a choice of up to 200 characters."
pub type Message = Text where limits.fits(it, 2_000), "Write something, in up to 2,000 characters."

pub type WhatChanged = Text where limits.fits(it, 300), "Say what changed, in up to 300 characters."

// The writer's page picks the ids, which only have to differ within a question.
pub data Choice { key id: Int, text: ChoiceText }

pub type Choices = List<Choice>
  where min_choices <= it.size <= max_choices, "Give two to six choices."

// All that staff read before they answer. It doesn't say which choice is right.
pub data Wording {
  title: Title,
  body: Body,
  prompt: Prompt,
  choices: Choices,
  what_changed: WhatChanged? = none,
}

// Whom a notice is for, and when they should have acknowledged it by. With no teams, it's for
// everyone.
pub data Addressing { team_ids: List<Text> = [], due: time.Date? = none }

// `id` orders it among a reader's news (see news_rows.stet).
pub data Clarification { id: Text = "", text: Message, writer_id: Text, at: Moment }

// Where an edition after the first comes from. The ids are those of other editions.
pub data Revision { edition: Int, first_id: Text, previous_id: Text } where edition >= 2

// One edition of a notice. Each has its own id, and so its own answers, counts and comments.
// `replaced_by` is the next edition's id.
pub data Notice {
  wording: Wording,
  addressing: Addressing,
  writer_id: Text,
  posted_at: Moment,
  clarifications: List<Clarification> = [],
  reminded_at: Moment? = none,
  is_archived: Bool = false,
  revision: Revision? = none,
  replaced_by: Text? = none,
}
  where (replaced_by is none or is_archived)
    and (revision is none) == (wording.what_changed is none)

// What someone had in front of them when they answered a notice, or clarified it.
pub data Version { wording: Wording, round: Int }

pub spec fn Version.is_that_of(self, notice: Notice) -> Bool {
  @wording == notice.wording and @round == notice.clarifications.size
}

// The round that a first attempt would now count in (see tally_rows.stet).
pub fn Notice.round(self) -> Int { @clarifications.size }

pub fn Notice.version(self) -> Version { Version { wording: @wording, round: @round() } }

pub fn Notice.edition(self) -> Int { @revision?.edition else 1 }

// The id that all the editions of a notice go by, given this one's own.
pub fn Notice.first_id(self, id: Str) -> Text { @revision?.first_id else Text(id) }

pub fn Notice.is_replaced(self) -> Bool { @replaced_by is not none }

pub fn Notice.has_other_editions(self) -> Bool { @revision is not none or @is_replaced() }

// The ids of its teams, without the repeats that an earlier release could save.
pub fn Notice.teams(self) -> List<Text> { Set.of(@addressing.team_ids).into_list() }

// Whether two choices would look alike to a reader, or share an id.
pub fn Wording.repeats_a_choice(self) -> Bool {
  texts = Set.of(@choices.map(choice => as_read(choice.text)))
  shares_an_id = @choices.any(choice => @choices.count(other => other.id == choice.id) > 1)
  texts.size < @choices.size or shares_an_id
}

// A page draws any run of spaces as one. `unicode.name_key` would take "Maße" for "Masse".
fn as_read(text: Str) -> Text {
  unicode.nfc(unicode.lower(unicode.words(unicode.trim(text)).join(" ")))
}

pub fn Wording.has_choice(self, id: Int) -> Bool { @choices.any(choice => choice.id == id) }
