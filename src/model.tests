// Compares the whole server with a plain model of NOTES.md, as one notice and its staff change.
// This covers what lies between the proofs and a reply: the routes, the accounts and the disk.
import server/scenarios { TestClient, kill, start }
import ./account { signed_in }
import ./board
import ./fixtures { clarifying, every_four_hours, for_teams, picks }
import ./history
import ./hot_holding { revising }
import ./main { play }
import ./people { invited }
import ./posting
import ./reading
import ./record
import ./results
import ./roster
import ./saved/notice_rows { Body }
import ./teams
import ./upkeep

type Who = ann | bo | cy | di
type ChoiceId = Int where 1 <= it <= 3

type Action =
  | pick(Who, ChoiceId)
  | pick_rightly(Who)
  | pick_on_first_edition(Who)
  | clarify
  | revise
  | archive_or_put_back
  | change_team(Who)
  | change_role(Who)
  | crash

type Actions = List<Action> where it.size <= 24

data Person {
  name: Text,
  is_in_kitchen: Bool = true,
  is_manager: Bool = false,
  first_choice: Int? = none,
  has_acknowledged: Bool = false,
  replaced_editions_acknowledged: List<Int> = [],
}

// How many acknowledged an edition, how many first attempts were wrong, and how many there were.
type Outcome = (Int, Int, Int)

// The notice is for the kitchen. `were_wrong` has all the first attempts at its latest edition, and
// `clarified_after` is how many of those came before the last clarification.
data Model {
  people: List<Person>,
  were_wrong: List<Bool> = [],
  clarified_after: Int = 0,
  is_archived: Bool = false,
  replaced: List<Outcome> = [],
}

fn text_of(edition: Int) -> Text {
  if edition == 1 { fixtures.fridge_notice().wording.body } else { "This is edition {edition}." }
}

fn Model.outcome(self) -> Outcome {
  (@people.count(it => it.has_acknowledged), @were_wrong.count(it => it), @were_wrong.size)
}

fn Model.revise(edit self) {
  @replaced.push(@outcome())
  for edit person in @people {
    if person.has_acknowledged { person.replaced_editions_acknowledged.push(@replaced.size) }
    (person.first_choice, person.has_acknowledged) = (none, false)
  }

  (@were_wrong, @clarified_after, @is_archived) = ([], 0, false)
}

// Returns whether they've acknowledged the notice, or none if they may not answer it.
fn Model.pick(edit self, who: Who, choice: Int) -> Bool? {
  edit person = @people[Int(who)]
  if @is_archived or person.is_manager or not person.is_in_kitchen { return none }
  if person.first_choice is none {
    person.first_choice = choice
    @were_wrong.push(choice != every_four_hours)
  }

  if choice == every_four_hours { person.has_acknowledged = true }
  person.has_acknowledged
}

fn Model.is_unclear(self) -> Bool {
  for made in @clarified_after + 1..=@were_wrong.size {
    (all, since) = (@were_wrong[..made], @were_wrong[@clarified_after..made])
    if [all, since].all(part => part.count(it => it) >= part.size.ceil_div(3)) { return true }
  }

  false
}

// `id` is the latest edition's.
data Shop {
  admin: TestClient,
  staff: List<(TestClient, Text)>,
  kitchen: Text,
  first_id: Text,
  id: Text,
}

fn open_shop() -> Shop {
  (admin, staff) = (signed_in("admin"), Who.all.map(who => invited(who.name)))
  kitchen = admin.send(Server.teams.add("Kitchen"))
  for (_, person_id) in staff { admin.send(Server.teams.assign(person_id, kitchen)) }
  id = admin.send(Server.posting.post(for_teams("Knives", [kitchen])))
  Shop { admin, staff, kitchen, first_id: id, id }
}

fn Shop.act(edit self, edit model: Model, action: Action) {
  match action {
    :pick(who, choice) => @pick(edit model, who, choice)
    :pick_rightly(who) => @pick(edit model, who, every_four_hours)
    :pick_on_first_edition(who) if model.replaced.is_empty() =>
      @pick(edit model, who, every_four_hours)
    :pick_on_first_edition(who) => {
      late = fixtures.picking(@admin, @first_id, every_four_hours)
      expect @staff[Int(who)].0.send(late) fails _
    }
    :revise => {
      model.revise()
      var typed = @admin.send(Server.posting.details(@id))
      typed.wording.what_changed = "It's clearer."
      typed.wording.body = Body.of(text_of(model.replaced.size + 1)) else panic("that's short")
      @id = @admin.send(revising(@admin, @id, typed))
    }
    :clarify if model.is_archived => { expect @admin.send(clarifying(@admin, @id)) fails _ }
    :clarify => {
      model.clarified_after = model.were_wrong.size
      @admin.send(clarifying(@admin, @id))
    }
    :archive_or_put_back => {
      model.is_archived = not model.is_archived
      @admin.send(Server.upkeep.set_archived(@id, model.is_archived))
    }
    :change_team(who) => {
      edit person = model.people[Int(who)]
      person.is_in_kitchen = not person.is_in_kitchen
      team_id: Text? = if person.is_in_kitchen { @kitchen } else { none }
      @admin.send(Server.teams.assign(@staff[Int(who)].1, team_id))
    }
    :change_role(who) => {
      edit person = model.people[Int(who)]
      person.is_manager = not person.is_manager
      @admin.send(
        Server.people.set_role(
          @staff[Int(who)].1,
          if person.is_manager { :manager } else { :staff },
        )
      )
    }
    :crash => {
      kill()
      start([])
    }
  }
}

fn Shop.pick(self, edit model: Model, who: Who, choice: Int) {
  reply = some(@staff[Int(who)].0.send(fixtures.picking(@admin, @id, choice))) catch _ { none }
  expect reply == model.pick(who, choice)
}

fn Shop.compare_with(self, model: Model) {
  expect @admin.send(Server.reading.open(@id)).is_unclear == model.is_unclear()
  for count in @admin.send(Server.results.of(@id)).overall.counts {
    expect count.first_attempts == model.people.count(it => it.first_choice == count.id)
  }

  done = model.people.filter(it => it.has_acknowledged)
  awaited =
    model.people.filter(it => it.is_in_kitchen and not it.is_manager and not it.has_acknowledged)
  listed = @admin.send(Server.roster.of(@id))
  expect listed.acknowledged.map(it => it.name).sorted() == done.map(it => it.name)
  expect listed.outstanding.map(it => it.name).sorted() == awaited.map(it => it.name)

  overview = @admin.send(Server.board.overview())
  if model.is_archived {
    expect overview.notices.is_empty() and overview.people_outstanding == 0
  } else {
    [progress] = overview.notices else panic("only the latest edition is on the board")
    expect progress.card.id == @id
    expect progress.card.is_unclear == model.is_unclear()
    expect progress.acknowledged == done.size and progress.outstanding == awaited.size
    expect overview.people_outstanding == awaited.size
  }

  editions = @admin.send(Server.history.of(@first_id))
  expect editions.map(it => (it.acknowledged, it.wrong, it.first_attempts))
    == model.replaced + [model.outcome()]
  for i, person in model.people {
    compare_record(@admin.send(Server.record.of(@staff[i].1)), model, person, awaited.has(person))
    if person.is_in_kitchen or person.is_manager {
      compare_differences(@staff[i].0.send(Server.reading.open(@id)).comparison, model, person)
    }
  }
}

fn compare_differences(found: reading.Comparison?, model: Model, person: Person) {
  latest = model.replaced.size + 1
  var earlier = latest - 1
  if not person.is_manager and person.replaced_editions_acknowledged.max() is some(edition) {
    earlier = edition
  }

  expect (found is none) == (latest == 1)
  shown = found else return
  expect shown.edition == earlier
  expect shown.differences?.no_longer_says == [text_of(earlier)]
  expect shown.differences?.now_says == [text_of(latest)]
}

fn compare_record(found: record.Record, model: Model, person: Person, is_awaited: Bool) {
  latest = model.replaced.size + 1
  var outstanding = List<Int>()
  if is_awaited and not model.is_archived { outstanding.push(latest) }
  expect found.outstanding.map(it => it.edition) == outstanding

  var done = person.replaced_editions_acknowledged.map(edition => "{edition} Replaced")
  if person.has_acknowledged {
    done.push("{latest} {if model.is_archived { "Archived" } else { "On the board" }}")
  }

  expect found.acknowledged.map(it => "{it.edition} {it.status.label}") == done.reversed()
}

fn play_out(actions: [Action]) {
  play(() => {
    var shop = open_shop()
    var model = Model { people: Who.all.map(who => Person { name: who.name }) }
    for action in actions {
      shop.act(edit model, action)
      shop.compare_with(model)
    }
  })
}

test "the server agrees with a plain model of one notice" (actions: Actions) with scenarios {
  set_time_limit(120s)
  play_out(actions)
}

test "someone who is promoted or moved keeps their answer, and stops being outstanding"
    with scenarios {
  play_out([
    :pick_rightly(:ann),
    :pick_rightly(:bo),
    :change_role(:ann),
    :change_team(:bo),
    :pick(:cy, 3),
    :change_team(:cy),
    :pick_rightly(:cy),
    :change_role(:di),
    :pick_rightly(:di),
  ])
}

test "someone compares with the last edition that they acknowledged, except while they're a manager"
    with scenarios {
  play_out([
    :pick_rightly(:ann),
    :pick_rightly(:bo),
    :revise,
    :pick_rightly(:bo),
    :pick(:ann, 3),
    :revise,
    :revise,
    :change_role(:ann),
    :change_role(:ann),
    :pick_rightly(:ann),
    :archive_or_put_back,
  ])
}
