import calls { Edit, Seen }
import tasks
import test_tabs { css }
import server/scenarios { TestClient, becomes_true, kill, move_clock, start, wait }
import ./account { joined, signed_in }
import ./board
import ./discussion { asks, replies }
import ./fixtures { clarifying, every_four_hours, picking, picks, posted }
import ./main { play }
import ./saved/notice_rows { Message }
import ./upkeep
import ./people { invited }
import ./reading
import ./roles { Role }

with scenarios, test_tabs

test "a clarification is news to those who had acknowledged, until they open it" {
  play(() => {
    ((maya, id), ann, bo) = (posted(), joined("ann"), joined("bo"))
    _ = picks(ann, id, every_four_hours)
    wait(1m)
    maya.send(clarifying(maya, id))
    _ = picks(bo, id, every_four_hours)
    expect not bo.open_tab("/").is_visible("New clarification")

    tab = ann.open_tab("/")
    expect tab.has_text(css(".updated"), "New clarification")
    tab.click("Fridge checks")
    tab.click("Board")
    expect tab.texts(css(".done h3")) == ["Fridge checks"]
      and not tab.is_visible("New clarification")
  })
}

test "a reply is news to its asker alone, even if an earlier screen is marked as read" {
  play(() => {
    ((maya, id), ann, bo) = (posted(), joined("ann"), joined("bo"))
    asked = asks(ann, id, "The freezer too?")
    replies(maya, id, asked, "No.")
    shown = ann.send(Server.reading.open(id)).unread else panic("that reply is news")
    move_clock(each(1m, -30s, -2h))
    replies(maya, id, asked, "Yes.")
    ann.send(Server.news.mark_read(id, shown.stamp))
    expect ann.open_tab("/").is_visible("New reply")
    expect not bo.open_tab("/").is_visible("New reply")
  })
}

test "a reply is still flagged once its notice is archived" {
  play(() => {
    ((maya, id), ann) = (posted(), joined("ann"))
    asked = asks(ann, id, "The freezer too?")
    _ = maya.send(Server.discussion.reply(id, asked, Seen.of(false), Edit.of(none, some("Yes."))))
    maya.send(Server.upkeep.set_archived(id, true))
    expect ann.open_tab("/archive").is_visible("New reply")
  })
}

test "each kind of news is flagged wherever its notice is listed, until that's opened" {
  (kind, list) = (each(Kind.all), each("Board", "Archive"))
  play(() => {
    ((maya, id), ann) = (posted(), joined("ann"))
    (asked, _) = (asks(ann, id, "The freezer too?"), picks(ann, id, every_four_hours))
    replying = Server.discussion.reply(id, asked, Seen.of(false), Edit.of(none, some("Yes.")))
    match kind {
      :clarification => maya.send(clarifying(maya, id))
      :reply => _ = maya.send(replying)
    }

    maya.send(Server.upkeep.set_archived(id, list == "Archive"))
    tab = ann.open_tab("/account")
    tab.click(list)
    expect tab.is_visible("New {kind.name}")
    for step in ["Fridge checks", list] { tab.click(step) }
    expect not tab.is_visible("New {kind.name}")
  })
}

test "a clarification is news even if it's saved at the same time as the acknowledgement" {
  play(() => {
    ((maya, id), ann) = (posted(), joined("ann"))
    _ = picks(ann, id, every_four_hours)
    move_clock(-30s)  // The store's time stands still until the clock has caught up.
    maya.send(clarifying(maya, id))
    expect ann.send(Server.board.mine())[0].unread == :clarification
  })
}

test "whoever answers as a clarification is added has to read it, or gets it as news" {
  play(() => {
    ((maya, id), ann, bo) = (posted(), joined("ann"), joined("bo"))
    right_pick = picking(ann, id, every_four_hours)
    racing = [
      ann.new_call(right_pick),
      bo.new_call(right_pick),
      maya.new_call(clarifying(maya, id)),
    ]
    move_clock(each(0s, -30s))
    _ = simulate(only: [], () => tasks.map_index(3, i => racing[i].send()))
    for person in [ann, bo] {
      card = copy person.send(Server.board.mine())[0]
      expect card.is_clarified and (card.acknowledged_at is none) == (card.unread is none)
    }
  })
}

test "opening a notice clears its flag, whatever role its reader now has" {
  (kind, role) = (each(Kind.all), each(Role.all))
  play(() => {
    ((maya, id), (ann, ann_id)) = (posted(), invited("ann"))
    (asked, _) = (asks(ann, id, "The freezer too?"), picks(ann, id, every_four_hours))
    signed_in("admin").send(Server.people.set_role(ann_id, role))
    tell(maya, kind, id, asked, "Just the fridge.")
    tab = ann.open_tab("/")
    expect tab.is_visible("New {kind.name}")
    for step in ["Fridge checks", "Board"] { tab.click(step) }
    expect not tab.is_visible("New {kind.name}")
  })
}

test "a second piece of news is flagged after the clock is put back" {
  kind = each(Kind.all)
  play(() => {
    ((maya, id), ann) = (posted(), joined("ann"))
    (asked, _) = (asks(ann, id, "The freezer too?"), picks(ann, id, every_four_hours))
    tell(maya, kind, id, asked, "Just the fridge.")
    move_clock(-30s)
    tab = ann.open_tab("/notices/{id}")
    tab.click("Board")
    expect not tab.is_visible("New {kind.name}")

    tell(maya, kind, id, asked, "The freezer too.")
    wait(5s)
    expect tab.is_visible("New {kind.name}")
    for step in ["Fridge checks", "Board"] { tab.click(step) }
    expect not tab.is_visible("New {kind.name}")
  })
}

fn tell(manager: TestClient, kind: Kind, id: Str, asked: Str, text: Message) {
  match kind {
    :clarification => manager.send(clarifying(manager, id, text: text))
    :reply => replies(manager, id, asked, text)
  }
}

// What can happen on a notice where Ann has asked twice.
type Question = first | second
type Event = acknowledge | clarify | reply(Question) | remove(Question) | open | crash

// The store's time stands still through a small step back, and follows a large one.
table Jump | by: Duration {
  steady   | 0s
  back     | -30s
  far_back | -2h
  forward  | 2h
}

type History = List<(Jump, Event)> where it.size <= 16

// A plain model of NOTES.md, which has no clock. `unopened` is oldest first.
data Model {
  has_acknowledged: Bool = false,
  removed: List<Question> = [],
  unopened: List<Event> = [],
}

fn Model.follow(edit self, event: Event) {
  match event {
    :acknowledge => @has_acknowledged = true
    :clarify => if @has_acknowledged { @unopened.push(event) }
    :reply(_) => @unopened.push(event)
    :remove(question) => {
      @removed.push(question)
      @unopened.retain(it => it != :reply(question))
    }
    :open => @unopened.clear()
    :crash => {}
  }
}

fn Model.flag(self) -> Kind? {
  latest = try @unopened.last()
  if latest is :clarify { Kind.clarification } else { Kind.reply }
}

fn play_out(history: [(Jump, Event)]) {
  play(() => {
    ((maya, id), ann) = (posted(), joined("ann"))
    asked = Question.all.map(_ => asks(ann, id, "Why?"))
    var model = Model {}
    for i, (jump, event) in history {
      if event is :reply(question) | :remove(question) and model.removed.has(question) { continue }
      move_clock(jump.by)
      match event {
        :acknowledge => _ = picks(ann, id, every_four_hours)
        :clarify => maya.send(clarifying(maya, id))
        :reply(question) => replies(maya, id, asked[Int(question)], "For reason {i}.")
        :remove(question) => removes(maya, id, asked[Int(question)])
        :open => ann.open_tab("/notices/{id}").close()
        :crash => {
          kill()
          start([])
        }
      }

      model.follow(event)
      expect ann.send(Server.board.mine())[0].unread == model.flag()
    }
  })
}

fn removes(manager: TestClient, id: Str, asked: Str) {
  thread = manager.send(Server.discussion.of(id)).threads.first_where(it => it.id == asked)
  manager.send(Server.discussion.remove(id, asked, Seen.of(thread?.reply?.text)))
}

test "the flag is that of the latest news that's unopened, whatever the clock does" (
  history: History,
) {
  set_time_limit(120s)
  play_out(history)
}

test "a jump of the clock at any point neither hides news nor invents it" {
  set_time_limit(120s)
  events: List<Event> = [
    :clarify, :acknowledge, :clarify, :open, :reply(:first), :open, :reply(:first), :clarify,
  ]
  (jump, at) = (each(Jump.back, Jump.far_back), each(1..events.size))
  play_out(List.filled_by(events.size, i => (if i == at { jump } else { Jump.steady }, events[i])))
}
