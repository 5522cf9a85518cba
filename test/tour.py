# Takes a manager and a member of staff to every screen and dialog that shows what someone typed.
# Add a stop for any new one. This isn't a test itself.
from chromium import maya_and_ann


def tour(line, lines, address):
    """Yields each stop's name and tab. `line(limit, n)` makes the nth text of up to `limit`
    characters for a field of one line, and `lines` does for a text area. `address` is an email's."""

    def notice(n, team_ids):
        choices = [{"id": id, "text": line(200, id)} for id in [1, 2, 3]]
        wording = {"title": line(120, n), "body": lines(5_000, n), "prompt": line(300, n), "choices": choices}
        wording["what_changed"] = lines(300, n) if n > 1 else None
        return {"wording": wording, "right_choice": 2, "addressing": {"team_ids": team_ids, "due": "2999-01-01"}}

    def stop(name, tab, selector, path=None, presses=()):
        if path:
            tab.visit(path)
        for label in presses:
            tab.click(label)
        tab.wait_for(selector)
        return name, tab

    with maya_and_ann() as (maya, ann, ann_id):
        teams = [maya.call("teams/add", name=line(40, n)) for n in [1, 2]]
        maya.call("account/rename", change={"was": maya.call("account/me")["name"], "now": line(100, 1)})
        maya.call("people/rename", id=ann_id, change={"was": ann.call("account/me")["name"], "now": line(100, 2)})
        maya.call("teams/assign", id=ann_id, team_id=teams[0])
        maya.call("people/invite", name=line(100, 3), email=address, role="staff", team_id=teams[1])

        first, second = notice(1, teams), notice(2, teams)
        first_id = maya.call("posting/post", typed=first)
        ann.call("answering/pick", id=first_id, seen={"wording": first["wording"], "round": 0}, choice=2)
        id = maya.call("posting/revise", id=first_id, seen={"details": first, "round": 0}, typed=second)
        maya.call("upkeep/clarify", id=id, seen={"wording": second["wording"], "round": 0}, text=lines(2_000, 1))
        ann.call("answering/pick", id=id, seen={"wording": second["wording"], "round": 1}, choice=1)
        for n in [1, 2]:
            ann.call("discussion/ask", id=id, text=lines(2_000, n))
        asked = ann.call("discussion/of", id=id)["threads"][0]["id"]
        reply = {"was": None, "now": lines(2_000, 3)}
        maya.call("discussion/reply", id=id, comment_id=asked, seen_shared=False, change=reply)
        untried_id = maya.call("posting/post", typed=first)

        for who, tab in [("staff", ann), ("manager", maya)]:
            yield stop(f"{who} board", tab, ".excerpt", "/")
            yield stop(f"{who} archive", tab, ".row-link", "/archive")
            tab.type("[type=search]", line(200, 77))
            tab.wait_until("() => !document.querySelector('.row-link')")
            yield f"{who} search that finds nothing", tab
            yield stop(f"{who} notice", tab, ".now-says", f"/notices/{id}", ["See the differences"])
            yield stop(f"{who} removing a question", tab, "dialog", presses=["Remove what"])

        yield stop("acknowledged", ann, ".choice.right", f"/notices/{first_id}")
        ann.visit(f"/notices/{untried_id}")
        ann.type("textarea", lines(2_000, 1))
        yield stop("asking", ann, "textarea")

        yield stop("results and outstanding", maya, ".roster .name", f"/notices/{id}")
        yield stop("replying", maya, ".thread textarea", presses=["Edit reply"])
        yield stop("roster", maya, ".roster [data-label=When]", f"/notices/{first_id}", ["Acknowledged"])
        yield stop("deleting", maya, "dialog", f"/notices/{untried_id}", ["Manage", "Delete"])
        yield stop("record", maya, ".row-link", f"/people/{ann_id}")
        yield stop("account", maya, "input", "/account")
        yield stop("people", maya, ".person", "/people")
        invited = f"Manage {line(100, 3)}"
        yield stop("renaming a person", maya, "dialog", "/people", [invited, "Rename"])
        yield stop("changing a role", maya, "dialog", "/people", [invited, "Make manager"])
        yield stop("inviting again", maya, ".toast", "/people", [invited, "Invite again"])
        yield stop("inviting", maya, "dialog", "/people", ["Invite someone"])
        maya.visit("/people")
        maya.type("[name=name]", line(40, 3))
        yield stop("renaming a team", maya, ".teams li input", presses=[f"Rename {line(40, 1)}"])
        yield stop("copying", maya, "textarea", f"/notices/{id}/copy")

        # The rest have unsaved text, most of which Stet draws.
        maya.visit(f"/notices/{id}/revise")
        maya.type("textarea", lines(300, 3))
        yield stop("revising", maya, ".clarification")
        maya.wait_until("() => Object.keys(localStorage).some(key => key.includes('draft'))")
        maya.call("posting/update", id=id, change={"was": second, "now": notice(2, teams[:1])})
        yield stop("a draft on offer", maya, ".draft", f"/notices/{id}/revise")

        doomed_id = maya.call("posting/post", typed=first)
        maya.visit(f"/notices/{doomed_id}/copy")
        maya.type("textarea", lines(5_000, 3))
        maya.call("posting/delete", id=doomed_id, seen=first["wording"])
        yield stop("a draft whose form has gone", maya, "dd")

        maya.visit(f"/notices/{untried_id}/edit")
        maya.type("textarea", lines(5_000, 2))
        edited = first | {"wording": first["wording"] | {"body": lines(5_000, 3)}}
        maya.call("posting/update", id=untried_id, change={"was": first, "now": edited})
        maya.click("Save")
        maya.wait_for_text("Keep mine")
        yield "two edits at once", maya

        maya.type("[aria-label='Choice 1']", line(200, 4))
        ann.call("answering/pick", id=untried_id, seen={"wording": edited["wording"], "round": 0}, choice=1)
        yield stop("wording that wasn't saved", maya, ".not-saved")

        maya.call("upkeep/set_archived", id=untried_id, is_archived=True)
        ann.wait_for_text("You had typed")
        yield "a question whose form has gone", ann
