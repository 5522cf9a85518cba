// Compares the whole server with a plain model of NOTES.md, as one notice and its staff change.
// This covers what lies between the proofs and a reply: the routes, the accounts and the disk.
import server/scenarios { TestClient, kill, start }
import ./account { signed_in }
import ./board
import ./fixtures { clarifying, every_four_hours, for_teams, picks }
import ./main { play }
import ./people { invited }
import ./posting
import ./reading
import ./results
import ./roster
import ./teams
import ./upkeep

type Who = ann | bo | cy | di
type ChoiceId = Int where 1 <= it <= 3

type Action =
  | pick(Who, ChoiceId)
  | pick_rightly(Who)
  | clarify
  | archive_or_put_back
  | change_team(Who)
  | change_role(Who)
  | crash

type Actions = List<Action> where it.size <= 24

data Person {
  name: Text,
  is_in_kitchen: Bool = true,
  is_manager: Bool = false,
  first_choice: Int? = none,
  has_acknowledged: Bool = false,
}

// The notice is for the kitchen. `were_wrong` has all of its first attempts, and `clarified_after`
// is how many of those came before its last clarification.
data Model {
  people: List<Person>,
  were_wrong: List<Bool> = [],
  clarified_after: Int = 0,
  is_archived: Bool = false,
}

// Returns whether they've acknowledged the notice, or none if they may not answer it.
fn Model.pick(edit self, who: Who, choice: Int) -> Bool? {
  edit person = @people[Int(who)]
  if @is_archived or person.is_manager or not person.is_in_kitchen { return none }
  if person.first_choice is none {
    person.first_choice = choice
    @were_wrong.push(choice != every_four_hours)
  }

  if choice == every_four_hours { person.has_acknowledged = true }
  person.has_acknowledged
}

fn Model.is_unclear(self) -> Bool {
  for made in @clarified_after + 1..=@were_wrong.size {
    (all, since) = (@were_wrong[..made], @were_wrong[@clarified_after..made])
    if [all, since].all(part => part.count(it => it) >= part.size.ceil_div(3)) { return true }
  }

  false
}

data Shop { admin: TestClient, staff: List<(TestClient, Text)>, kitchen: Text, id: Text }

fn open_shop() -> Shop {
  (admin, staff) = (signed_in("admin"), Who.all.map(who => invited(who.name)))
  kitchen = admin.send(Server.teams.add("Kitchen"))
  for (_, person_id) in staff { admin.send(Server.teams.assign(person_id, kitchen)) }
  id = admin.send(Server.posting.post(for_teams("Knives", [kitchen])))
  Shop { admin, staff, kitchen, id }
}

fn Shop.act(self, edit model: Model, action: Action) {
  match action {
    :pick(who, choice) => @pick(edit model, who, choice)
    :pick_rightly(who) => @pick(edit model, who, every_four_hours)
    :clarify if model.is_archived => { expect @admin.send(clarifying(@admin, @id)) fails _ }
    :clarify => {
      model.clarified_after = model.were_wrong.size
      @admin.send(clarifying(@admin, @id))
    }
    :archive_or_put_back => {
      model.is_archived = not model.is_archived
      @admin.send(Server.upkeep.set_archived(@id, model.is_archived))
    }
    :change_team(who) => {
      edit person = model.people[Int(who)]
      person.is_in_kitchen = not person.is_in_kitchen
      team_id: Text? = if person.is_in_kitchen { @kitchen } else { none }
      @admin.send(Server.teams.assign(@staff[Int(who)].1, team_id))
    }
    :change_role(who) => {
      edit person = model.people[Int(who)]
      person.is_manager = not person.is_manager
      @admin.send(
        Server.people.set_role(
          @staff[Int(who)].1,
          if person.is_manager { :manager } else { :staff },
        )
      )
    }
    :crash => {
      kill()
      start([])
    }
  }
}

fn Shop.pick(self, edit model: Model, who: Who, choice: Int) {
  reply = some(@staff[Int(who)].0.send(fixtures.picking(@admin, @id, choice))) catch _ { none }
  expect reply == model.pick(who, choice)
}

fn Shop.compare_with(self, model: Model) {
  expect @admin.send(Server.reading.open(@id)).is_unclear == model.is_unclear()
  for count in @admin.send(Server.results.of(@id)).overall.counts {
    expect count.first_attempts == model.people.count(it => it.first_choice == count.id)
  }

  done = model.people.filter(it => it.has_acknowledged)
  awaited =
    model.people.filter(it => it.is_in_kitchen and not it.is_manager and not it.has_acknowledged)
  listed = @admin.send(Server.roster.of(@id))
  expect listed.acknowledged.map(it => it.name).sorted() == done.map(it => it.name)
  expect listed.outstanding.map(it => it.name).sorted() == awaited.map(it => it.name)

  overview = @admin.send(Server.board.overview())
  if model.is_archived {
    expect overview.notices.is_empty() and overview.people_outstanding == 0
  } else {
    progress = overview.notices[0]
    expect progress.card.is_unclear == model.is_unclear()
    expect progress.acknowledged == done.size and progress.outstanding == awaited.size
    expect overview.people_outstanding == awaited.size
  }
}

fn play_out(actions: [Action]) {
  play(() => {
    shop = open_shop()
    var model = Model { people: Who.all.map(who => Person { name: who.name }) }
    for action in actions {
      shop.act(edit model, action)
      shop.compare_with(model)
    }
  })
}

test "the server agrees with a plain model of one notice" (actions: Actions) with scenarios {
  set_time_limit(120s)
  play_out(actions)
}

test "someone who is promoted or moved keeps their answer, and stops being outstanding"
    with scenarios {
  play_out([
    :pick_rightly(:ann),
    :pick_rightly(:bo),
    :change_role(:ann),
    :change_team(:bo),
    :pick(:cy, 3),
    :change_team(:cy),
    :pick_rightly(:cy),
    :change_role(:di),
    :pick_rightly(:di),
  ])
}
