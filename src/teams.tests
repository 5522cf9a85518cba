import server/scenarios { TestClient }
import ./account { joined }
import ./fixtures { every_four_hours, for_teams, new_manager, picking, posted }
import ./main { play }
import ./people { invited }
import ./board
import ./posting
import ./reading

with scenarios

fn titles(reader: TestClient) -> List<Text> {
  reader.send(Server.board.mine()).map(card => card.title)
}

test "staff get the notices for their team, and those for everyone" {
  play(() => {
    ((maya, _), (ann, ann_id), bo) = (posted(), invited("ann"), joined("bo"))
    (kitchen, bar) = (maya.send(Server.teams.add("Kitchen")), maya.send(Server.teams.add("Bar")))
    maya.send(Server.teams.assign(ann_id, kitchen))
    _ = maya.send(Server.posting.post(for_teams("Ice", [bar])))
    both = maya.send(Server.posting.post(for_teams("Knives", [kitchen, bar])))
    expect titles(ann) == ["Knives", "Fridge checks"] and titles(bo) == ["Fridge checks"]
    expect ann.send(Server.reading.open(both)).audience == "Bar, Kitchen"
    expect bo.send(Server.reading.open(both)) fails e and e.kind is :not_found

    late = picking(ann, both, every_four_hours)
    maya.send(Server.teams.assign(ann_id, none))
    expect ann.send(late) fails e and e.kind is :not_found
    expect ann.send(Server.teams.assign(ann_id, kitchen)) fails e and e.kind is :forbidden
  })
}

test "two teams can't share a name" {
  play(() => {
    maya = new_manager("maya")
    (_, bar) = (maya.send(Server.teams.add("Kitchen")), maya.send(Server.teams.add("bar")))
    expect maya.send(Server.teams.add(" kitchen")) fails e and e.message.contains("already a team")
    expect maya.send(Server.teams.rename(bar, Edit.of("bar", "KITCHEN"))) fails e
      and e.message.contains("already a team")
    _ = maya.send(Server.teams.rename(bar, Edit.of("bar", "Bar")))
    expect maya.send(Server.teams.list()).map(team => team.name) == ["Bar", "Kitchen"]
  })
}

test "a team isn't removed while it's in use, or used once it's removed" {
  play(() => {
    (maya, (_, ann_id)) = (new_manager("maya"), invited("ann"))
    (kitchen, bar) = (maya.send(Server.teams.add("Kitchen")), maya.send(Server.teams.add("Bar")))
    _ = maya.send(Server.posting.post(for_teams("Knives", [kitchen])))
    expect maya.send(Server.teams.remove(kitchen)) fails e and e.message.contains("A notice is")
    maya.send(Server.teams.assign(ann_id, bar))
    expect maya.send(Server.teams.remove(bar)) fails e and e.message.contains("Move this team's")

    maya.send(Server.teams.assign(ann_id, none))
    maya.send(Server.teams.remove(bar))
    expect maya.send(Server.teams.assign(ann_id, bar)) fails e and e.message.contains("removed")
    expect maya.send(Server.posting.post(for_teams("Ice", [bar]))) fails e
      and e.message.contains("removed")
  })
}
