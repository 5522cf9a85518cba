// What's saved when someone asks about a notice. The code calls that a comment, to tell it from the
// notice's own question.
import ./notice_rows { Message }

// `id` orders it among its asker's news (see news_rows.stet), so a correction gets a new one.
pub data Reply { id: Text = "", text: Message, writer_id: Text, at: Moment }

// `is_shared` means that a manager lets staff see it before they've acknowledged the notice.
pub data Comment {
  text: Message,
  asker_id: Text,
  at: Moment,
  reply: Reply? = none,
  is_shared: Bool = false,
}
