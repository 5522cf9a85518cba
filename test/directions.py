#!/usr/bin/env python3
# Types every text in Hebrew, Arabic, English and digits, and checks on every screen that each line
# runs the way of its own first letter, or left to right if it has none.
from tour import tour

# Each line's words, as they have to come from the left.
hebrew, arabic = "קודם Excel הדלת", "أولا Word الباب"
english, digits = "First שלום then", "11 - 22"
from_the_left = {line: line.split()[::-1] for line in [hebrew, arabic]} | {line: line.split() for line in [english, digits]}

# Returns how many lines it measured, and what's wrong.
measure = """(fromTheLeft, rightToLeft) => {
  const faults = [], nodes = document.createTreeWalker(document.body, NodeFilter.SHOW_TEXT)
  const box = (node, start, text) => {
    const range = new Range()
    range.setStart(node, start)
    range.setEnd(node, start + text.length)
    return range.getBoundingClientRect()
  }

  let count = 0
  while (nodes.nextNode()) {
    const node = nodes.currentNode, element = node.parentElement
    if (!element.checkVisibility() || element.closest("textarea, select")) continue
    for (const [line, words] of Object.entries(fromTheLeft)) {
      for (const { index } of node.data.matchAll(line)) {
        const boxes = words.map(word => box(node, index + line.indexOf(word), word))
        const isSwapped = (left, right) => Math.abs(left.y - right.y) < 8 && left.x > right.x
        if (boxes.some((left, i) => boxes.slice(i + 1).some(right => isSwapped(left, right)))) {
          faults.push(`${line} in ${element.localName}.${element.className}`)
        }
        count += 1
      }
    }

    // The page's own words run left to right, even after a name.
    for (const { 0: word, index } of node.data.matchAll(/· |For:|[?]$/g)) {
      const [first, last] = [0, word.length - 1].map(i => box(node, index + i, " "))
      if (first.x > last.x || getComputedStyle(element).direction != "ltr") faults.push(`the page's own ${word}`)
    }
  }

  // What's in a field can't be measured, so this goes by the style that the browser draws it in.
  for (const field of document.querySelectorAll("input:not([type=radio], [type=checkbox]), option, textarea")) {
    const style = getComputedStyle(field), text = field.label ?? field.value
    const direction = rightToLeft.some(line => text.startsWith(line)) ? "rtl" : "ltr"
    if (field.localName == "textarea" ? style.unicodeBidi != "plaintext" : style.direction != direction) {
      faults.push(`the ${field.localName} that has ${text}`)
    }
    count += 1
  }

  return [count, faults]
}"""


def line(_, n):
    return f"{arabic if n == 2 else hebrew} {n}"


# Each line follows one that runs the other way, and the first is English in some texts.
def lines(_, n):
    return "\n".join([f"{english} {n}", f"{hebrew} {n}", digits] if n == 2 else [f"{arabic} {n}", digits, hebrew, english])


faults = []
for name, tab in tour(line, lines, "bo@example.com"):
    count, found = tab.run(measure, from_the_left, [hebrew, arabic])
    assert count > 0, name
    faults += [f"{name}: {fault}" for fault in dict.fromkeys(found)]

assert not faults, f"{len(faults)} are drawn in the wrong order:\n" + "\n".join(faults)
