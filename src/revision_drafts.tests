// A revision that's put down and picked up again, while the notice changes.
import calls { Edit }
import test_tabs { BrowserTab, css }
import time
import server/scenarios { TestClient, wait }
import ./account { joined, signed_in }
import ./board
import ./fixtures { at_closing, clarifying, fridge_notice, picks, posted }
import ./main { play }
import ./posting { Details }
import ./saved/notice_rows { Choice }
import ./teams

with scenarios, test_tabs

fn is_warned(tab: BrowserTab) -> Bool {
  tab.is_visible(
    css(".alert strong", text: "This notice has been edited or clarified since you began.")
  )
}

fn write_revision(tab: BrowserTab) {
  tab.type("Title", "Fridge log")
  tab.type("What changed", "It has a new name.")
  wait(5s)
}

// What `write_revision` makes of the fridge notice.
fn fridge_log() -> Details {
  var typed = fridge_notice(title: "Fridge log")
  typed.wording.what_changed = "It has a new name."
  typed
}

// The page only asks if the notice isn't as the draft left it.
fn continue_draft(tab: BrowserTab) {
  if tab.is_visible("Continue here") { tab.click("Continue here") }
}

fn edits(admin: TestClient, id: Str, change: fn(edit Details)) {
  saved = admin.send(Server.posting.details(id))
  var typed = copy saved
  change(edit typed)
  _ = admin.send(Server.posting.update(id, Edit.of(saved, typed)))
}

fn latest(manager: TestClient) -> Details {
  manager.send(Server.posting.details(manager.send(Server.board.mine())[0].id))
}

fn expect_refusal(tab: BrowserTab) {
  expect is_warned(tab)
  tab.click("Post new edition")
  expect tab.has_text(css("form"), "Read it before you replace it.")
}

test "a revision that's picked up after an edit is refused until its writer has read that" {
  play(() => {
    ((maya, id), admin, ann) = (posted(), signed_in("admin"), joined("ann"))
    office = admin.send(Server.teams.add("Office"))
    tab = maya.open_tab("/notices/{id}/revise")
    write_revision(tab)
    edits(admin, id, (edit it) => {
      it.wording.body = "Log it at closing."
      it.right_choice = at_closing
      it.addressing.team_ids = [office]
    })

    edited = latest(admin)

    for _ in 0..2 {
      tab.reload()
      continue_draft(tab)
      expect_refusal(tab)
      expect latest(admin) == edited and ann.send(Server.board.mine()).is_empty()
    }

    for step in ["I've read it", "Post new edition"] { tab.click(step) }
    expect tab.texts(css(".paper .badge")) == ["Edition 2"] and latest(admin) == fridge_log()
  })
}

// The last release that didn't note when a draft began kept this after `write_revision`.
const old_draft: Str = embed "old_revision_draft.json"

test "if it can't be told when a draft began, its writer is asked to read the notice" {
  play(() => {
    (maya, id) = posted()
    tab = maya.open_tab("/")
    key = "stet-draft/f50a622b-daec-4274-bfd4-381cc348ddbf"
    tab.store(:unsent, key, old_draft.replace("NOTICE_ID", id))
    for _ in 0..2 {
      tab.visit("/notices/{id}/revise")
      continue_draft(tab)
      expect_refusal(tab)
    }

    for step in ["I've read it", "Post new edition"] { tab.click(step) }
    expect latest(maya) == fridge_log()
  })
}

test "a draft that's taken over from another tab still began when it did there" {
  play(() => {
    ((maya, id), admin) = (posted(), signed_in("admin"))
    write_revision(maya.open_tab("/notices/{id}/revise"))
    admin.send(clarifying(admin, id))
    other = maya.open_tab("/notices/{id}/revise")
    other.click("Continue here")
    expect other.value("Title") == "Fridge log"
    expect_refusal(other)
  })
}

test "a revision whose reply is lost in a reload is known to have been posted" {
  play(() => {
    (maya, id) = posted()
    tab = maya.open_tab("/notices/{id}/revise")
    write_revision(tab)
    tab.set_network(:lost_reply(1))
    tab.click("Post new edition")
    tab.reload()
    wait(20s)
    expect tab.is_visible("The form that you sent before this page loaded was saved.")
    expect latest(maya) == fridge_log() and tab.stored_keys(:unsent).is_empty()
  })
}

// ## Against a plain model

type Part = text | choices | right_choice | audience | due_date
type Detour = reload | board_and_link | board_and_back | new_tab

// Editing a part for a second time undoes the first edit. After `leave`, any draft is continued.
// After `leave_and_wait` it's only on offer, while the admin clarifies the notice, and is
// discarded.
type Step =
  | write
  | admin_edits(Part)
  | admin_clarifies
  | ann_answers
  | leave(Detour)
  | leave_and_discard(Detour)
  | leave_and_wait(Detour)
  | cancel_and_reopen
  | say_it_is_read

type Steps = List<Step> where it.size <= 4

// The notice, and how many clarifications it has.
type Reading = (Details, Int)

// `read` is the notice as it was when the revision began, or when Maya last said that she'd read
// it. `written_on` is what her form showed when she first typed in it.
data Scene {
  maya: TestClient,
  admin: TestClient,
  id: Text,
  office: Text,
  tab: BrowserTab,
  now: Reading = (fridge_notice(), 0),
  read: Reading = (fridge_notice(), 0),
  written_on: Details? = none,
  is_tried: Bool = false,
}

fn Scene.run(edit self, step: Step) {
  match step {
    :write => {
      write_revision(@tab)
      if @written_on is none { @written_on = @now.0 }
    }
    :admin_edits(part) => if not @is_tried or part is :audience | :due_date {
      @now.0 = toggled(@now.0, part, @office)
      edits(@admin, @id, (edit it) => it = copy @now.0)
    }
    :admin_clarifies => {
      @admin.send(clarifying(@admin, @id))
      @now.1 += 1
    }
    :ann_answers => if not @is_tried and @now.0.addressing.team_ids.is_empty() {
      _ = picks(joined("ann"), @id, at_closing)
      @is_tried = true
    }
    :leave(detour) => {
      @come_back_by(detour)
      continue_draft(@tab)
      if @written_on is none { @begin_afresh() }
    }
    :leave_and_discard(detour) => if @written_on is not none {
      @come_back_by(detour)
      @tab.click("Discard")
      @begin_afresh()
    }
    :leave_and_wait(detour) => if @written_on is not none {
      @come_back_by(detour)
      @run(:admin_clarifies)
      @tab.click("Discard")
      @begin_afresh()
    }
    :cancel_and_reopen => {
      for target in ["Cancel", "Manage", "Revise"] { @tab.click(target) }
      @begin_afresh()
    }
    :say_it_is_read => if @read != @now {
      @tab.click("I've read it")
      @read = @now
    }
  }

  wait(5s)
  expect is_warned(@tab) == (@read != @now)
}

fn Scene.begin_afresh(edit self) { (@read, @written_on) = (@now, none) }

fn Scene.come_back_by(edit self, detour: Detour) {
  match detour {
    :reload => @tab.reload()
    :board_and_link => for target in ["Board", "Fridge checks", "Manage", "Revise"] {
      @tab.click(target)
    }
    :board_and_back => {
      @tab.click("Board")
      @tab.back()
    }
    :new_tab => {
      @tab.close()
      @tab = @maya.open_tab("/notices/{@id}/revise")
    }
  }

  wait(5s)
}

fn toggled(take details: Details, part: Part, office: Text) -> Details {
  first = fridge_notice()
  match part {
    :text if details.wording.body == first.wording.body =>
      details.wording.body = "Log it at closing."
    :text => details.wording.body = first.wording.body
    :choices if details.wording.choices == first.wording.choices =>
      details.wording.choices = [Choice { id: 4, text: "Never" }] + first.wording.choices[1..]
    :choices => details.wording.choices = first.wording.choices
    :right_choice if details.right_choice == at_closing => details.right_choice = first.right_choice
    :right_choice => details.right_choice = at_closing
    :audience if details.addressing.team_ids.is_empty() => details.addressing.team_ids = [office]
    :audience => details.addressing.team_ids = []
    :due_date if details.addressing.due is none =>
      details.addressing.due = time.Date.parse("2027-03-09")
    :due_date => details.addressing.due = none
  }

  details
}

// Takes these steps and then posts, which is refused just when there's something that she hasn't
// read. Either way, the edition that's posted in the end is what her form showed.
fn play_out(steps: [Step]) {
  play(() => {
    ((maya, id), admin) = (posted(), signed_in("admin"))
    office = admin.send(Server.teams.add("Office"))
    var scene = Scene { maya, admin, id, office, tab: maya.open_tab("/notices/{id}/revise") }
    for step in steps { scene.run(step) }
    scene.run(:write)
    if scene.read != scene.now {
      expect_refusal(scene.tab)
      expect latest(admin) == scene.now.0
      scene.run(:say_it_is_read)
    }

    scene.tab.click("Post new edition")
    var shown = scene.written_on else panic("she has just written")
    (shown.wording.title, shown.wording.what_changed) = ("Fridge log", "It has a new name.")
    shown.addressing.due = none
    expect latest(admin) == shown
  })
}

test "a revision is refused just when the notice isn't as its writer last read it" (
  before: Steps,
  after: Steps,
  detour: Detour,
) {
  set_time_limit(120s)
  play_out(before + [Step.write] + after + [Step.leave(detour)])
}

test "however a draft is picked up, only an edit or a clarification that stands holds it back" {
  set_time_limit(120s)
  meanwhile: List<Step> = each(
    [:admin_edits(:text)],
    [:admin_edits(:choices)],
    [:admin_edits(:due_date)],
    [:admin_clarifies],
    [:ann_answers, :admin_edits(:audience)],
    [:ann_answers],
    [:admin_edits(:text), :admin_edits(:text)],
    [:admin_clarifies, :say_it_is_read],
    [:admin_clarifies, :say_it_is_read, :admin_edits(:text)],
  )
  play_out([Step.write] + meanwhile + [Step.leave(each(Detour.all))])
}

test "discarding a draft begins afresh" {
  discard: Step = each(:leave_and_discard(:reload), :leave_and_wait(:reload), :cancel_and_reopen)
  play_out(
    if each(true, false) { [:write, :admin_edits(:text), discard] } else { [:write, discard] }
  )
}
