// Closed problems pile up over the years, so they go in a table that has a search and pages.
import fields
import locale
import extra/data_table { DataTable, column }
import ../../src/cards { Card }
import ./phrases

data ClosedRow {
  id: Text,
  words: Text,
  author: Text,
  holder: Text,
  outcome: Text,
  closed_at: Moment,
}

ClosedRow is fields.Fields

pub view ClosedTable(listed: [Card]) {
  live rows = listed.filter(card => not card.stage.is_open()).map(card => ClosedRow {
    id: card.id,
    words: card.words,
    author: card.raised_by,
    holder: card.holder,
    outcome: phrases.standing(card),
    closed_at: card.changed_at,
  })

  live columns = [
    column("words", "Problem", cell_class: "wrap"),
    column("author", "Raised by"),
    column("holder", "Stopped with"),
    column("outcome", "Outcome", filter: true),
    column("closed_at", "Closed"),
  ]
  live table = data_table.table(@rows, row => row.id, @columns, default_sort: "-closed_at")

  if @rows.is_empty() { return }
  <section class="group" aria-label="Closed">
    <h2>"Closed " <span class="count">"{@rows.size}"</span></h2>
    <DataTable table={@table} label="Closed problems">
      view cell(row, field) {
        match field {
          "words" => <a class="row-link excerpt" href="/problems/{row.id}">{row.words}</a>
          "closed_at" => "{locale.moment_date(row.closed_at)}"
          else => "{@table.cell_text(row, field)}"
        }
      }
    </DataTable>
  </section>
}
