// What's saved about a notice. A form shows the message that follows each `where`.
import time
import unicode
import ../../share/limits { max_choices, min_choices }

pub type Title = Text where limits.fits(it, 120), "Give it a title of up to 120 characters."
pub type Body = Text where limits.fits(it, 5_000), "Write the notice, in up to 5,000 characters."
pub type Prompt = Text where limits.fits(it, 300), "Ask a question of up to 300 characters."
pub type ChoiceText = Text where limits.fits(it, 200), "Write a choice of up to 200 characters."
pub type Message = Text where limits.fits(it, 2_000), "Write something, in up to 2,000 characters."

// The writer's page picks the ids, which only have to differ within a question.
pub data Choice { key id: Int, text: ChoiceText }

pub type Choices = List<Choice>
  where min_choices <= it.size <= max_choices, "Give two to six choices."

// All that staff read before they answer. It doesn't say which choice is right.
pub data Wording { title: Title, body: Body, prompt: Prompt, choices: Choices }

// Whom a notice is for, and when they should have acknowledged it by. With no teams, it's for
// everyone.
pub data Addressing { team_ids: List<Text> = [], due: time.Date? = none }

// `id` orders it among a reader's news (see news_rows.stet).
pub data Clarification { id: Text = "", text: Message, writer_id: Text, at: Moment }

pub data Notice {
  wording: Wording,
  addressing: Addressing,
  writer_id: Text,
  posted_at: Moment,
  clarifications: List<Clarification> = [],
  reminded_at: Moment? = none,
  is_archived: Bool = false,
}

// What someone had in front of them when they answered a notice, or clarified it.
pub data Version { wording: Wording, round: Int }

pub spec fn Version.is_that_of(self, notice: Notice) -> Bool {
  @wording == notice.wording and @round == notice.clarifications.size
}

// The round that a first attempt would now count in (see tally_rows.stet).
pub fn Notice.round(self) -> Int { @clarifications.size }

pub fn Notice.version(self) -> Version { Version { wording: @wording, round: @round() } }

// The ids of its teams, without the repeats that an earlier release could save.
pub fn Notice.teams(self) -> List<Text> { Set.of(@addressing.team_ids).into_list() }

// Whether two choices would look alike to a reader, or share an id.
pub fn Wording.repeats_a_choice(self) -> Bool {
  texts = Set.of(@choices.map(choice => as_read(choice.text)))
  shares_an_id = @choices.any(choice => @choices.count(other => other.id == choice.id) > 1)
  texts.size < @choices.size or shares_an_id
}

// A page draws any run of spaces as one. `unicode.name_key` would take "Maße" for "Masse".
fn as_read(text: Str) -> Text {
  unicode.nfc(unicode.lower(unicode.words(unicode.trim(text)).join(" ")))
}

pub fn Wording.has_choice(self, id: Int) -> Bool { @choices.any(choice => choice.id == id) }
