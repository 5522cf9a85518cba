// A person's record as a CSV file, which the page reaches by a link.
import csv
import error
import unicode
import server/backend { Request }
import server/sheets
import server/verbs { Verbs }
import ./record { Record }
import ./roles { Manager }
import ./state { database }

pub fn add_route(edit router: backend.Router) {
  router.read("GET /people/:id/record.csv", (manager: Manager, id: Text, request: Request) => {
    member = error.found(database.members().get(id))
    found = database.read(request, db => record.for_member(db, manager, member))
    sheets.download("Record of {found.name}.csv", to_sheet(found))
  })
}

fn to_sheet(found: Record) -> csv.Writer {
  // As `:words`, a name or a title such as "1 May" would be turned into a date.
  var sheet = csv.Writer.for_people(',', [:codes, :words, :codes])
  sheet.write_row(["Name", "Email", "Notice", "Edition", "Notice status", "Due", "Acknowledged"])
  for line in found.outstanding + found.acknowledged {
    // The writer lets a formula by if there's a space before it, which a spreadsheet may drop.
    sheet.write_row([
      unicode.trim(found.name),
      found.email,
      unicode.trim(line.title),
      "{line.edition}",
      line.status.label,
      line.due.map(day => "{day}") else "",
      line.acknowledged_at.map(at => "{at}") else "",
    ])
  }

  sheet
}
