#!/usr/bin/env python3
# Types every text as one word that's as long as its limit allows, and checks on every screen, from a
# phone's width to a desktop's, that all of it can be read without scrolling sideways.
from tour import tour

# Returns how many texts it measured, and what's wrong.
measure = """() => {
  const faults = [], nodes = document.createTreeWalker(document.body, NodeFilter.SHOW_TEXT)
  const name = element => `${element.localName}.${element.className}`
  const isOutside = (box, frame) => box.left < frame.left - 1 || box.right > frame.right + 1
  const screen = { left: 0, right: document.documentElement.clientWidth }

  let count = 0
  while (nodes.nextNode()) {
    const node = nodes.currentNode, element = node.parentElement
    if (!/www/i.test(node.data) || !element.checkVisibility()) continue
    if (element.closest("textarea, select, .sr-only")) continue
    const range = new Range()
    range.selectNode(node)
    const box = range.getBoundingClientRect(), frames = [screen]
    for (let outer = element; outer; outer = outer.parentElement) {
      if (getComputedStyle(outer).display != "contents") frames.push(outer.getBoundingClientRect())
      if (outer.matches("dialog, [popover]")) break
    }

    if (frames.some(frame => isOutside(box, frame))) faults.push(`the text in ${name(element)} sticks out`)
    count += 1
  }

  for (const element of document.querySelectorAll("html, body *")) {
    if (!element.checkVisibility()) continue
    if (element.matches("input, textarea, select, button")) {
      if (isOutside(element.getBoundingClientRect(), screen)) faults.push(`${name(element)} is off the screen`)
      count += 1
    } else if (element.matches("html") || getComputedStyle(element).overflowX.match(/auto|scroll/)) {
      if (element.scrollWidth > element.clientWidth) faults.push(`${name(element)} scrolls sideways`)
    }
  }

  return [count, faults]
}"""


def word(limit, n):
    return str(n).rjust(limit, "W")


faults = []
for name, tab in tour(word, word, f"{'w' * 60}@{'w' * 60}.example.com"):
    for width in [320, 390, 600, 768, 850, 1000, 1280]:
        tab.resize(width)
        count, found = tab.run(measure)
        assert count > 0, name
        faults += [f"{name}, at {width}: {fault}" for fault in dict.fromkeys(found)]

assert not faults, f"{len(faults)} don't fit:\n" + "\n".join(faults)
