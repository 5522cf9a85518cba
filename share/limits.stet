// Limits that both the page and the server apply.
import unicode

pub const min_choices = 2
pub const max_choices = 6

// Whether `text` says something, in no more than `max_chars` characters.
pub fn fits(text: Str, max_chars: Int) -> Bool {
  not unicode.trim(text).is_empty() and text.char_count() <= max_chars
}
