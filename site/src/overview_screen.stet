// The director's view of every desk. For anyone else the query is refused.
import fields
import locale
import extra/data_table { column }
import ../../src/overview { Desk, Tally }
import ./layout { Shell }
import ./problem_card { CardList }

view OverviewScreen() at "/overview" in Shell {
  live whole = await Server.overview.whole()

  <title>"All desks"</title>
  <header>
    <hgroup>
      <h1>"All desks"</h1>
      <p>"Where bad news rests on {locale.date(@whole.today, :full)}."</p>
    </hgroup>
  </header>
  <Totals total={@whole.total}/>
  <DeskTable desks={@whole.desks}/>
  <CardList
    title="Past their date with no decision"
    listed={@whole.overdue}
    if_empty="Nothing has passed its date without a decision."
  />
  <CardList title="Missed promises" listed={@whole.missed} if_empty="No promise is being missed."/>
}

view Totals(total: Tally) {
  <dl class="stats">
    <div><dt>"Overdue"</dt><dd class.danger={total.overdue > 0}>"{total.overdue}"</dd></div>
    <div><dt>"Waiting, in time"</dt><dd>"{total.waiting}"</dd></div>
    <div>
      <dt>"Owned"</dt>
      <dd>"{total.owned}"</dd>
      if total.owned_hurting > 0 {
        <dd class="danger">"{total.owned_hurting} already hurting"</dd>
      }
      if total.missed > 0 { <dd class="danger">"{total.missed} missed"</dd> }
    </div>
    <div><dt>"Fix reported"</dt><dd>"{total.fix_reported}"</dd></div>
  </dl>
}

data DeskRow {
  id: Text,
  name: Text,
  manager: Text?,
  is_invited: Bool,
  open: Int,
  overdue: Int,
  waiting: Int,
  owned: Int,
  owned_hurting: Int,
  missed: Int,
  fix_reported: Int,
}

DeskRow is fields.Fields

fn DeskRow.new(desk: Desk) -> DeskRow {
  Desk { id, name, manager, is_invited, tally } = desk
  Tally { open, overdue, waiting, owned, owned_hurting, missed, fix_reported } = tally
  DeskRow {
    id,
    name,
    manager,
    is_invited,
    open,
    overdue,
    waiting,
    owned,
    owned_hurting,
    missed,
    fix_reported,
  }
}

view DeskTable(desks: [Desk]) {
  live columns = [
    column("name", "Desk"),
    column("open", "Open problems", cell_class: "pile-cell"),
    column("overdue", "Overdue"),
    column("waiting", "Waiting", cell_class: "wide-only"),
    column("owned", "Owned", cell_class: "wide-only"),
    column("fix_reported", "Fix reported", cell_class: "wide-only"),
  ]
  live rows = desks.map(desk => DeskRow(desk)).sorted_by(row => row.name)
  live table = data_table.table(@rows, row => row.id, @columns, default_sort: "-open")
  live tallest = @rows.map(row => row.open).max() else 0

  <section class="group desks" aria-label="At each desk">
    <h2>"At each desk"</h2>
    <data_table.Table
      table={@table}
      label="Desks"
      empty="There are no desks yet. Go to People to invite your staff."
    >
      view cell(row, field) {
        match field {
          "name" => {
            <strong>{row.name}</strong>
            if row.manager is some(manager) { <small class="muted">" under {manager}"</small> }
            if row.is_invited {
              <small class="invitee">" Hasn't accepted their invitation"</small>
            }
            // A phone has no room for the Owned column.
            if row.missed > 0 {
              <small class="danger narrow-only">" {row.missed} missed"</small>
            }
          }
          "open" => <Pile desk={row} tallest={@tallest}/>
          "overdue" if row.overdue > 0 => <strong class="danger">"{row.overdue}"</strong>
          "owned" => {
            "{row.owned}"
            if row.owned_hurting > 0 {
              <small class="danger">" {row.owned_hurting} hurting"</small>
            }
            if row.missed > 0 { <small class="danger">" {row.missed} missed"</small> }
          }
          else => "{@table.cell_text(row, field)}"
        }
      }
    </data_table.Table>
    if @table.page_count > 1 { <data_table.Footer table={@table}/> }
    if @tallest > 0 { <Legend/> }
  </section>
}

// A bar that's as long as the desk has open problems, in the colors of their stages.
view Pile(desk: DeskRow, tallest: Int) {
  <span class="pile">
    <svg
      class="bar"
      viewBox="0 0 {max(tallest, 1)} 1"
      preserveAspectRatio="none"
      aria-hidden="true"
    >
      // Each part starts at the left, and is partly covered by the next.
      <rect class="is-fix-reported" width="{desk.open}" height="1"/>
      <rect class="is-owned" width="{desk.open - desk.fix_reported}" height="1"/>
      <rect class="is-waiting" width="{desk.overdue + desk.waiting}" height="1"/>
      <rect class="is-overdue" width="{desk.overdue}" height="1"/>
    </svg>
    <strong>"{desk.open}"</strong>
  </span>
}

view Legend() {
  <p class="row legend" aria-hidden="true">
    <span><i class="is-overdue"></i>"Overdue"</span>
    <span><i class="is-waiting"></i>"Waiting"</span>
    <span><i class="is-owned"></i>"Owned"</span>
    <span><i class="is-fix-reported"></i>"Fix reported"</span>
  </p>
}
