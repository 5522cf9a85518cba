// What's saved when someone asks about a notice. The code calls that a comment, to tell it from the
// notice's own question.
import server/store
import ./notice_rows { Message }

// `id` orders it among its asker's news (see news_rows.stet), so a correction gets a new one.
pub data Reply { id: Text = "", text: Message, writer_id: Text, at: Moment }

// `is_shared` means that a manager lets staff see it before they've acknowledged the notice.
pub data Comment {
  text: Message,
  asker_id: Text,
  at: Moment,
  reply: Reply? = none,
  is_shared: Bool = false,
}

// How often Show to all has been switched on, and the key of the comment that it was last for. The
// rules can't see which action made a change, so this is how they tell that one from the rest.
pub type ShowToAll { pub readonly times: Int = 0, pub readonly last_for: (Text, Text)? = none }

pub ShowToAll is store.Row

pub fn ShowToAll.new() -> ShowToAll { ShowToAll {} }

pub fn ShowToAll.switch_on(edit self, key: (Text, Text)) {
  @times += 1
  @last_for = key
}
