// What differs between two editions' titles and texts.
import unicode
import ./saved/notice_rows { Title, Wording }

// `earlier_title` is none if the titles are the same.
pub data Differences { earlier_title: Title?, no_longer_says: List<Text>, now_says: List<Text> }

pub fn between(earlier: Wording, later: Wording) -> Differences {
  is_retitled = unicode.trim(earlier.title) != unicode.trim(later.title)
  Differences {
    earlier_title: if is_retitled { earlier.title } else { none },
    no_longer_says: lines_only_in(earlier.body, later.body),
    now_says: lines_only_in(later.body, earlier.body),
  }
}

// The lines of `text` that `other` lacks, each once, in the order that they first come.
fn lines_only_in(text: Str, other: Str) -> List<Text> {
  shared = Set.of(lines_of(other))
  Set.of(lines_of(text).filter(line => not shared.has(line))).into_list()
}

fn lines_of(text: Str) -> List<Text> {
  text.lines().map(line => Text(unicode.trim(line))).filter(line => not line.is_empty())
}
