#!/usr/bin/env python3
# Measures where Chromium draws the words of a Hebrew line and an Arabic one, each of which has an
# English word in it.
from chromium import maya_and_ann

hebrew = "קודם לרשום ב Excel ואז לנעול את הדלת"
arabic = "أولا سجل في Excel ثم أغلق الباب"
english = "Then go home."


def from_the_left(tab, selector, line):
    """The words of `line` as they're drawn in an element, with a full stop counting as one."""
    measure = """(selector, line) => {
      const nodes = document.createTreeWalker(document.querySelector(selector), NodeFilter.SHOW_TEXT)
      while (nodes.nextNode() && !nodes.currentNode.data.includes(line)) {}
      const node = nodes.currentNode, start = node.data.indexOf(line)
      return [...line.matchAll(/[^ .]+|[.]/g)].map(word => {
        const range = new Range()
        range.setStart(node, start + word.index)
        range.setEnd(node, start + word.index + word[0].length)
        return [range.getBoundingClientRect().x, word[0]]
      })
    }"""
    tab.wait_for(selector)
    return [word for _, word in sorted(tab.run(measure, selector, line))]


def notice(title, body, what_changed):
    choices = [{"id": 1, "text": hebrew}, {"id": 2, "text": arabic}]
    wording = {"title": title, "body": body, "prompt": "What first?", "choices": choices, "what_changed": what_changed}
    return {"wording": wording, "right_choice": 1, "addressing": {}}


with maya_and_ann() as (maya, ann, _):
    first, second = notice("Closing", "Lock up.", None), notice(hebrew, f"{hebrew}\n{english}", "It's in Hebrew.")
    id = maya.call("posting/post", typed=first)
    id = maya.call("posting/revise", id=id, seen={"details": first, "round": 0}, typed=second)
    maya.call("upkeep/clarify", id=id, seen={"wording": second["wording"], "round": 0}, text=hebrew)
    ann.call("discussion/ask", id=id, text="Which door?")
    asked = ann.call("discussion/of", id=id)["threads"][0]["id"]
    maya.call("discussion/reply", id=id, comment_id=asked, seen_shared=False, change={"was": None, "now": hebrew})

    ann.visit(f"/notices/{id}")
    ann.click("See the differences")
    for place in [".notice-text", ".now-says", "h1", ".choices", ".clarification", ".thread"]:
        found = from_the_left(ann, place, hebrew)
        assert found == hebrew.split()[::-1], (place, found)

    assert from_the_left(ann, ".choices", arabic) == arabic.split()[::-1]
    assert from_the_left(ann, ".notice-text", english) == ["Then", "go", "home", "."]
