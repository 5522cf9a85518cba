// Who is still outstanding, and who has acknowledged.
import avatar { Avatar }
import icons { Icon }
import locale
import extra/data_table
import widgets/relative_time { RelativeTime }
import widgets/tabs
import widgets/toasts
import ../../src/reading { ShownNotice }
import ../../src/reminders
import ../../src/roster { Entry, Roster }

type Group = outstanding | acknowledged

// A list that's longer than this gets a search box and pages.
const short_list = 10

pub view RosterPanel(notice: ShownNotice, people: Roster) {
  var group = Group.outstanding

  <section class="card stack roster">
    <tabs.Tabs
      id="roster"
      aria-label="People"
      items={Group.all}
      selected={@group}
      on.select={@group = value}
    >
      view label(tab) {
        match tab {
          :outstanding => "Outstanding ({people.outstanding.size})"
          :acknowledged => "Acknowledged ({people.acknowledged.size})"
        }
      }
    </tabs.Tabs>
    <tabs.Panel id="roster" class="stack">
      match @group {
        :outstanding => <People
          entries={people.outstanding}
          has_times={false}
          empty="Nobody is outstanding."
        />
        :acknowledged => <People
          entries={people.acknowledged}
          has_times={true}
          empty="Nobody has acknowledged it yet."
        />
      }
    </tabs.Panel>
    if @group is :outstanding and not people.outstanding.is_empty() and not notice.is_archived {
      <Remind notice_id={notice.id} reminded_at={people.reminded_at}/>
    }
  </section>
}

view Remind(notice_id: Text, reminded_at: Moment?) {
  <div class="row">
    <button
      on.click={
        count = await Server.reminders.send(notice_id)
        toasts.show("Emailing {count.with_noun("person", "people")}.", kind: :success)
      }
    >
      <Icon name={icons.mail}/>"Email a reminder"
    </button>
    if reminded_at is some(at) {
      <span class="byline">"Last sent " <RelativeTime at={at} is_past={true}/></span>
    }
  </div>
}

view People(entries: List<Entry>, has_times: Bool, empty: Str) {
  live columns = [
    data_table.column("name", "Name"),
    data_table.column("team", "Team", hidden: has_times),
    data_table.column("acknowledged_at", "When", hidden: not has_times),
  ]
  live table = data_table.table(entries, entry => entry.id, @columns, default_sort: "name")

  if entries.size > short_list or @table.shown_query.is_filtered() {
    <data_table.Search table={@table} dir="auto"/>
  }
  <data_table.Table table={@table} label="People" empty={empty} cards={false}>
    view cell(entry, field) {
      match field {
        "name" => <span class="person">
          <Avatar name={entry.name}/>
          <span class="row" style.gap="0.2rem 0.6rem" style.flex-wrap="wrap">
            <a class="name typed" href="/people/{entry.id}">{entry.name}</a>
            if entry.is_invited { <span class="badge">"Invited"</span> }
          </span>
        </span>
        "team" => <bdi>{entry.team}</bdi>
        else => if entry.acknowledged_at is some(at) { {locale.date_time(at)} }
      }
    }
  </data_table.Table>
  if entries.size > short_list { <data_table.Footer table={@table}/> }
}
