// A café a few days into using the board, for tests of its figures and for screenshots.
import calls { Edit, Seen }
import time
import server/scenarios { TestClient, wait }
import ./discussion { asks }
import ./fixtures { clarifying, new_manager, picks }
import ./people { invited }
import ./posting { Details }
import ./saved/notice_rows { Addressing, Body, Choice, ChoiceText, Prompt, Title, Wording }
import ./teams
import ./upkeep

pub data Cafe { maya: TestClient, ann: TestClient, flo: TestClient, allergens: Text, tips: Text }

// Ann, Bo and Cy work in the kitchen, and Di, Ed and Flo at the counter. It ends on March 3.
pub fn busy_cafe() -> Cafe {
  maya = new_manager("Maya Okafor")
  (kitchen, counter) =
    (maya.send(Server.teams.add("Kitchen")), maya.send(Server.teams.add("Counter")))
  var staff = List<TestClient>()
  for i, name in ["Ann Reyes", "Bo Lindqvist", "Cy Adeyemi", "Di Novak", "Ed Chen", "Flo Hart"] {
    (person, id) = invited(name)
    maya.send(Server.teams.assign(id, if i < 3 { kitchen } else { counter }))
    staff.push(person)
  }

  [hours, knives, tips, bins, allergens] =
    notices(kitchen).map(it => maya.send(Server.posting.post(it))) else panic("there are five")
  for person in staff[..3] { _ = picks(person, knives, 2) }
  for i, choice in [1, 2] { _ = picks(staff[i], tips, choice) }
  _ = (picks(staff[0], tips, 2), picks(staff[0], hours, 2))
  maya.send(Server.upkeep.set_archived(hours, true))
  wait(48h)

  maya.send(
    clarifying(
      maya,
      tips,
      text: "Cash tips are pooled too. Put them in the tin, and not in your pocket.",
    )
  )
  for i, choice in [1, 2, 1, 3, 2] { _ = picks(staff[i], allergens, choice) }
  _ = picks(staff[2], allergens, 2)
  asked = asks(staff[0], allergens, "What if a regular has already told me?")
  _ = maya.send(
    Server.discussion.reply(
      allergens,
      asked,
      Seen.of(false),
      Edit.of(none, some("Treat it as new. Our recipes change.")),
    )
  )
  _ = asks(staff[3], allergens, "Does this cover phone orders?")
  _ = asks(staff[4], allergens, "Who checks it if the shift lead is on a break?")
  Cafe { maya, ann: staff[0], flo: staff[5], allergens, tips }
}

fn notices(kitchen: Text) -> List<Details> {
  [
    notice("Half-term hours", "We open at 8 all week.", "When do we open?", ["At 7", "At 8"]),
    notice(
      "Knives stay out of the sink",
      "Wash, dry and rack each knife as soon as you've used it.",
      "Where does a used knife end up?",
      ["In the sink", "On the rack"],
      addressing: Addressing { team_ids: [kitchen] },
    ),
    notice(
      "Tips are pooled from Monday",
      "All tips now go into one pool, which is shared out by hours worked.",
      "What do you do with a cash tip?",
      ["Keep it", "Add it to the pool"],
    ),
    notice(
      "Bin day has moved",
      "The bins are now collected early on Thursday, so they go out the night before.",
      "When do the bins go out?",
      ["Thursday night", "Wednesday night"],
      addressing: due("2027-03-02"),
    ),
    notice(
      "Taking an allergy order",
      "If a customer mentions an allergy, the shift lead has to check the order before it goes in.\n\nThe allergen folder is by the till.",
      "A customer has a nut allergy. What do you do first?",
      ["Look in the allergen folder", "Fetch the shift lead", "Write it on the ticket"],
      addressing: due("2027-03-05"),
    ),
  ]
}

fn due(day: Str) -> Addressing { Addressing { due: time.Date.parse(day) } }

// The choices are numbered from 1, and the second is right.
fn notice(
  title: Title,
  body: Body,
  prompt: Prompt,
  texts: List<ChoiceText>,
  addressing: Addressing = Addressing {},
) -> Details {
  choices = List.filled_by(texts.size, i => Choice { id: i + 1, text: texts[i] })
  Details { wording: Wording { title, body, prompt, choices }, right_choice: 2, addressing }
}
