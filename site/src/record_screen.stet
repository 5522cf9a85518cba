// One person's record. For staff the query is refused, and they get the error page.
import icons { Icon }
import locale
import extra/data_table
import ../../share/direction { isolated }
import ../../src/record { Line }
import ./layout { Shell }
import ./parts { DueBadge }

view RecordScreen(id: Text) at "/people/{id}" in Shell {
  live found = await Server.record.of(id)

  <title>"{isolated(@found.name)}'s record"</title>
  <header>
    <hgroup><h1 class="typed">{@found.name}</h1><p><bdi>{@found.email}</bdi></p></hgroup>
    <a class="button" href="/people/{id}/record.csv" download="">
      <Icon name={icons.download}/>"Download"
    </a>
  </header>
  <section class="card stack outstanding">
    <h2>"Outstanding"</h2>
    <Lines
      lines={@found.outstanding}
      are_done={false}
      label="Outstanding"
      empty="Nothing is outstanding."
    />
  </section>
  <section class="card stack acknowledged">
    <h2>"Acknowledged"</h2>
    <Lines
      lines={@found.acknowledged}
      are_done={true}
      label="Acknowledged"
      empty="Nothing has been acknowledged yet."
    />
  </section>
}

// The rows stay in the server's order, which is also that of the download.
view Lines(lines: List<Line>, are_done: Bool, label: Str, empty: Str) {
  live columns = [
    data_table.column("title", "Notice", sortable: false, cell_class: "wrap"),
    data_table.column("edition", "Edition", sortable: false),
    data_table.column("due", "Due", sortable: false, hidden: are_done),
    data_table.column("acknowledged_at", "When", sortable: false, hidden: not are_done),
    data_table.column("status", "Status", sortable: false, hidden: not are_done),
  ]
  live table = data_table.table(lines, line => line.id, @columns)

  // The table's own empty state would fill a third of a phone's screen.
  if lines.is_empty() {
    <p class="muted">{empty}</p>
    return
  }
  <data_table.Table table={@table} label={label}>
    view cell(line, field) {
      match field {
        "title" => <a class="row-link typed" href="/notices/{line.id}">{line.title}</a>
        "edition" => "{line.edition}"
        "due" => if line.due is none {
          <span class="muted">"No due date"</span>
        } else {
          <DueBadge due={line.due}/>
        }
        "status" => "{line.status.label}"
        else => if line.acknowledged_at is some(at) { {locale.date_time(at)} }
      }
    }
  </data_table.Table>
  if @table.page_count > 1 { <data_table.Footer table={@table}/> }
}
