import ./fixtures { fridge_notice }
import ./saved/notice_rows { Body }

fn saying(title: Title, body: Body) -> Wording {
  Wording { ..fridge_notice().wording, title, body }
}

const same = Differences {}

test "each list has the lines that the other text lacks, once and in its own text's order" {
  found = between(saying("Old", "z\nkept\nb\nz\na"), saying("New", "y\nc\ny\nkept\nd"))
  expect found.earlier_title == "Old"
  expect found.no_longer_says == ["z", "b", "a"] and found.now_says == ["y", "c", "d"]
}

test "a line that's moved or repeated is a difference, but isn't listed" {
  body: Body = each("Lock up.\nWipe down.", "Wipe down.\nLock up.\nWipe down.")
  (plain, other) = (saying("Closing", "Wipe down.\nLock up."), saying("Closing", body))
  moved = Differences { have_lines_moved: true }
  expect between(plain, other) == moved and between(other, plain) == moved
}

test "a line that's padded is no difference, and nor is a blank one" {
  body: Body = each(
    "\nWipe down.\n\n \t\nLock up.\n",
    "  Wipe down.  \n\tLock up.\u{a0}",
    "Wipe down.\r\nLock up.\r\n",
  )
  (plain, other) = (saying("Closing", "Wipe down.\nLock up."), saying("Closing", body))
  expect between(plain, other) == same and between(other, plain) == same
}

test "any other difference counts" {
  line: Body = each("lock up.", "Lock up", "Lock  up.", "Lock up. Now.", "Löck up.", "up.")
  found = between(saying("Closing", "Lock up."), saying("Closing", line))
  expect found.no_longer_says == ["Lock up."] and found.now_says == [Text(line)]
}

test "titles differ by capitals, but not by spaces at either end" {
  expect between(saying("Closing", "a"), saying("closing", "a")).earlier_title == "Closing"
  expect between(saying("Closing ", "a"), saying(" Closing", "a")) == same
}

test "the question, its choices and What changed aren't compared" {
  earlier = fridge_notice().wording
  var later = Wording { ..earlier, prompt: "How often?", what_changed: "The question." }
  later.choices[0].text = "Never"
  expect between(earlier, later) == same
}

// Texts are built from a few lines, so that they often share some.
table Said | words: Str {
  nothing  | ""
  lock     | "Lock up."
  shouted  | "LOCK up."
  spaced   | "Lock  up."
  longer   | "Lock up. Go home."
  accented | "Café"
}

data TypedLine { said: Said, is_indented: Bool, has_space_after: Bool, ends_with_return: Bool }

fn typed(lines: [TypedLine]) -> Text {
  lines
    .map(line => {
      (if line.is_indented { "  " } else { "" })
        + line.said.words
        + (if line.has_space_after { " " } else { "" })
        + (if line.ends_with_return { "\r" } else { "" })
    })
    .join("\n")
}

test "the lines agree with a plain model" (one: List<TypedLine>, other: List<TypedLine>) {
  var expected = List<Text>()
  for line in one {
    if line.said is :nothing or other.any(it => it.said == line.said) { continue }
    if not expected.has(line.said.words) { expected.push(line.said.words) }
  }

  expect lines_only_in(typed(one), typed(other)) == expected
}

test "whether lines have moved agrees with a plain model" (
  one: List<TypedLine>,
  other: List<TypedLine>,
) {
  (earlier, later) = (Body.of(typed(one)) else return, Body.of(typed(other)) else return)
  in_both = Said.all.filter(said => {
    said is not :nothing and one.any(it => it.said == said) and other.any(it => it.said == said)
  })

  sequences = [one, other].map(lines => lines.map(it => it.said).filter(said => in_both.has(said)))
  expect between(saying("Closing", earlier), saying("Closing", later)).have_lines_moved
    == (sequences[0] != sequences[1])
}
