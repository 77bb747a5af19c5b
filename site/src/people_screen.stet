// The director's chart of who reports to whom. For anyone else the query is refused.
import avatar { Avatar }
import calls { Seen }
import icons { Icon }
import extra/tree_view
import extra/tree_view/movable
import extra/viewers/trees
import widgets/toasts
import ../../src/leavers
import ../../src/people { Colleague }
import ./layout { Shell }
import ./people_forms { InviteDialog, PersonPanel }

view PeopleScreen(edit person: Text = "") at "/people" in Shell {
  live everyone = await Server.people.list()
  live staff = @everyone.filter(it => not it.has_left).sorted_by(it => it.details.name)
  live chosen =
    @staff.first_where(it => if @person.is_empty() { it.is_me } else { it.id == @person })
  var is_inviting = false

  <title>"People"</title>
  <header>
    <hgroup>
      <h1>"People"</h1>
      <p>
        "Problems climb these lines. To change one, choose a person or drag them to a new manager."
      </p>
    </hgroup>
    <button class="primary" on.click={@is_inviting = true}>
      <Icon name={icons.user_plus}/>"Invite someone"
    </button>
  </header>
  <div class="people">
    <div class="card">
      <Lines staff={@staff} selected={@chosen?.id} on.select={@person = value}/>
    </div>
    if @chosen is some(chosen) {
      <PersonPanel key={chosen.id} person={chosen} staff={@staff}/>
    }
  </div>
  <Leavers gone={@everyone.filter(it => it.has_left)}/>
  if @is_inviting {
    <InviteDialog staff={@staff} on.invited={@person = value} on.close={@is_inviting = false}/>
  }
}

view Lines(staff: List<Colleague>, selected: Text?, on.select: Text) {
  live outline = trees.from_records(staff, as_item, it => it.details.manager_id)
  live tree = tree_view.tree(
    @outline,
    selected: selected,
    selects_branches: true,
    on.select: on.select(value),
  )

  fn move(id: Text, manager_id: Text?) {
    moved = copy (staff.first_where(it => it.id == id) else return).details
    if moved.manager_id == manager_id { return }  // Teammates are always in order of name.
    manager = staff.first_where(it => it.id == manager_id)?.details.name else "nobody"

    // allow(unchecked-edit): A row is dragged from wherever the chart shows it at that moment.
    await Server.people.move(id, Seen.of(moved), manager_id)
    toasts.show("{moved.name} now reports to {manager}.", kind: :success)
  }

  <movable.Movable
    tree={@tree}
    label="Reporting lines"
    into_leaves
    on.move={await move(value.id, value.parent)}
  >
    view text(row) {
      <span class="person">
        <Avatar name={row.label}/>
        <span class="person-name">{row.label}</span>
        if not row.detail.is_empty() { <span class="badge">{row.detail}</span> }
      </span>
    }
  </movable.Movable>
}

view Leavers(gone: [Colleague]) {
  if gone.is_empty() { return }
  <section class="group">
    <h2>"No longer here"</h2>
    <ul class="list">
      for person in gone {
        <li>
          <div>{person.details.name} <small>{person.email}</small></div>
          <button
            class="small"
            aria-label="Bring back {person.details.name}"
            on.click={await Server.leavers.bring_back(person.id)}
          >
            "Bring back"
          </button>
        </li>
      }
    </ul>
  </section>
}

fn as_item(person: Colleague) -> trees.Item {
  detail = if person.is_invited { "Invited" } else if person.is_director { "Director" } else { "" }
  trees.Item { id: person.id, label: person.details.name, detail, starts_open: true }
}
