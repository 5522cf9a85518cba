// Each line that anyone typed runs the way of its own first letter. In markup, the class `typed`,
// a <bdi> or `Written` sees to that. This is for what only takes a string.

// Whether it has anything from Unicode's blocks for Hebrew, Arabic and other such scripts.
pub fn has_right_to_left(text: Str) -> Bool {
  text.chars.any(c => {
    c is '\u{590}'..='\u{8ff}' | '\u{fb1d}'..='\u{fdff}' | '\u{fe70}'..='\u{fefc}'
      | '\u{10800}'..='\u{10fff}' | '\u{1e800}'..='\u{1efff}'
  })
}

// Typed text, with the invisible marks that keep each line apart from the words around it.
pub fn isolated(text: Str) -> Text {
  if not has_right_to_left(text) { return text }
  text.lines().map(line => "\u{2068}{line}\u{2069}").join("\n")
}
