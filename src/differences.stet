// What differs between two editions' titles and texts.
import unicode
import ./saved/notice_rows { Title, Wording }

// `have_lines_moved` says that the lines in both texts come in another order, or repeat
// differently. `earlier_title` is none if the titles are the same. The page calls two editions the
// same when it gets `Differences {}`.
pub data Differences {
  have_lines_moved: Bool = false,
  earlier_title: Title? = none,
  no_longer_says: List<Text> = [],
  now_says: List<Text> = [],
}

pub spec fn Differences.are_between(self, earlier: Wording, later: Wording) -> Bool {
  @have_lines_moved == (also_said(earlier.body, later.body) != also_said(later.body, earlier.body))
    and lists_just_what_is_lacking(@no_longer_says, earlier.body, later.body)
    and lists_just_what_is_lacking(@now_says, later.body, earlier.body)
    and if unicode.trim(earlier.title) == unicode.trim(later.title) {
      @earlier_title is none
    } else {
      @earlier_title == earlier.title
    }
}

// Nobody is told that nothing has changed when something has, or the other way round.
pub spec fn Differences.are_empty_just_if_same(self, earlier: Wording, later: Wording) -> Bool {
  (self == Differences {})
    == (unicode.trim(earlier.title) == unicode.trim(later.title)
      and said_in_order(earlier.body) == said_in_order(later.body))
}

spec fn said_in_order(text: Str) -> [Text] {
  text.lines().map(typed => Text(unicode.trim(typed))).filter(line => line.size > 0)
}

spec fn also_said(text: Str, other: Str) -> [Text] {
  said_in_order(text).filter(line => says(other, line))
}

spec fn lists_just_what_is_lacking(listed: [Text], text: Str, other: Str) -> Bool {
  listed.all_distinct(line => line) and every line: Text {
    listed.has(line) == (says(text, line) and not says(other, line))
  }
}

spec fn says(text: Str, line: Str) -> Bool {
  line.size > 0 and any typed in text.lines() { unicode.trim(typed) == line }
}

pub fn between(earlier: Wording, later: Wording) -> Differences {
  claim result.are_between(earlier, later)
  claim result.are_empty_just_if_same(earlier, later)

  // Nobody is sent looking for a change in a text that has none.
  claim if earlier.body == later.body { result.no_longer_says.size + result.now_says.size == 0 }

  proof same_lines(earlier.body, later.body)
  is_retitled = unicode.trim(earlier.title) != unicode.trim(later.title)
  Differences {
    have_lines_moved: lines_also_in(earlier.body, later.body)
      != lines_also_in(later.body, earlier.body),
    earlier_title: if is_retitled { earlier.title } else { none },
    no_longer_says: lines_only_in(earlier.body, later.body),
    now_says: lines_only_in(later.body, earlier.body),
  }
}

// Texts with the same lines in order lack none of each other's, and then every line is shared.
proof fn same_lines(one: Str, other: Str) {
  claim if said_in_order(one) == said_in_order(other) {
    every line: Text { says(one, line) == says(other, line) }
  }

  claim if (every line: Text { says(one, line) == says(other, line) }) {
    also_said(one, other) == said_in_order(one) and also_said(other, one) == said_in_order(other)
  }

  prove every line: Text { said_in_order(one).has(line) == says(one, line) }
  prove every line: Text { said_in_order(other).has(line) == says(other, line) }
}

// The lines of `text` that `other` lacks, each once, in the order that they first come.
fn lines_only_in(text: Str, other: Str) -> List<Text> {
  claim lists_just_what_is_lacking(result, text, other)

  shared = Set.of(lines_of(other))
  Set.of(lines_of(text).filter(line => not shared.has(line))).into_list()
}

// The lines of `text` that `other` has too, in order and with their repeats.
fn lines_also_in(text: Str, other: Str) -> List<Text> {
  claim result == also_said(text, other)

  shared = Set.of(lines_of(other))
  lines_of(text).filter(line => shared.has(line))
}

fn lines_of(text: Str) -> List<Text> {
  claim result == said_in_order(text)
  claim every line: Text { result.has(line) == says(text, line) }

  text.lines().map(line => Text(unicode.trim(line))).filter(line => not line.is_empty())
}
