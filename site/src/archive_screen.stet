// The notices that have been taken down.
import locale
import extra/data_table
import ../../src/account
import ../../src/board
import ./layout { Shell }
import ./parts { EditionBadges, NewsBadge }

view ArchiveScreen() at "/archive" in Shell {
  live me = await Server.account.me()
  live cards = await Server.board.archived()
  live columns = [
    data_table.column("title", "Notice", cell_class: "wrap"),
    data_table.column("audience", "For"),
    data_table.column("writer", "From"),
    data_table.column("posted_at", "Posted"),
    data_table.column("acknowledged_at", "Acknowledged", hidden: @me.is_manager),
  ]
  live table = data_table.table(@cards, card => card.id, @columns, default_sort: "-posted_at")

  <title>"Archive"</title>
  <header>
    <hgroup><h1>"Archive"</h1><p>"Notices that have been taken off the board."</p></hgroup>
  </header>
  <div class="card stack">
    <data_table.Search table={@table} dir="auto"/>
    <data_table.Table
      table={@table}
      label="Archived notices"
      empty="Nothing has been archived yet."
    >
      view cell(card, field) {
        match field {
          "title" => <span class="row" style.flex-wrap="wrap">
            <a class="row-link typed" href="/notices/{card.id}">{card.title}</a>
            <EditionBadges edition={card.edition} is_replaced={card.is_replaced}/>
            <NewsBadge unread={card.unread}/>
          </span>
          "audience" => <bdi dir="ltr">{card.audience}</bdi>
          "writer" => <bdi>{card.writer}</bdi>
          "posted_at" => "{locale.moment_date(card.posted_at)}"
          "acknowledged_at" => "{card.acknowledged_at.map(at => locale.moment_date(at)) else "No"}"
          else => "{@table.cell_text(card, field)}"
        }
      }
    </data_table.Table>
    <data_table.Footer table={@table}/>
  </div>
}
