// The people and the notice that most scenes start from.
import calls { ExportCall, Seen }
import time
import server/scenarios { TestClient }
import ./account { joined }
import ./people { invited }
import ./posting { Details }
import ./saved/notice_rows { Addressing, Choice, Message, Title, Wording }
import ./reading
import ./answering
import ./upkeep

// The ids of the fridge notice's choices. Only the second is right.
pub const at_opening = 1
pub const every_four_hours = 2
pub const at_closing = 3

pub fn fridge_notice(title: Title = "Fridge checks") -> Details {
  wording = Wording {
    title,
    body: "Log the fridge's temperature every four hours.",
    prompt: "When do you log it?",
    choices: [
      Choice { id: at_opening, text: "At opening" },
      Choice { id: every_four_hours, text: "Every four hours" },
      Choice { id: at_closing, text: "At closing" },
    ],
  }

  Details { wording, right_choice: every_four_hours, addressing: Addressing {} }
}

pub fn for_teams(title: Title, team_ids: List<Text>) -> Details {
  Details { ..fridge_notice(title: title), addressing: Addressing { team_ids } }
}

// A scene starts on 2027-03-01.
pub fn due_on(title: Title, day: Str) -> Details {
  Details { ..fridge_notice(title: title), addressing: Addressing { due: time.Date.parse(day) } }
}

pub fn new_manager(name: Str) -> TestClient { invited(name, :manager).0 }

// Returns Maya, who is a manager, and the id of the fridge notice that she has posted.
pub fn posted() -> (TestClient, Text) {
  maya = new_manager("maya")
  id = maya.send(Server.posting.post(fridge_notice()))
  (maya, id)
}

// The call that picks a choice, on the notice as `person` sees it now.
pub fn picking(person: TestClient, id: Str, choice: Int) -> ExportCall<Bool> {
  shown = person.send(Server.reading.open(id))
  Server.answering.pick(id, Seen.of(shown.version), choice)
}

// Returns whether they've acknowledged the notice.
pub fn picks(person: TestClient, id: Str, choice: Int) -> Bool {
  person.send(picking(person, id, choice))
}

// Has each of these people join, and pick `choice`.
pub fn first_attempts(id: Str, names: [Str], choice: Int) {
  for name in names { _ = picks(joined(name), id, choice) }
}

pub fn clarifying(
  manager: TestClient,
  id: Str,
  text: Message = "That's all day long.",
) -> ExportCall<()> {
  Server.upkeep.clarify(id, Seen.of(manager.send(Server.reading.open(id)).version), text)
}
