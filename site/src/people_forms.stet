// The forms for inviting someone, and for changing their name, their manager or their role.
import calls
import editing { Draft }
import text_search
import unicode
import widgets/combobox { Option }
import widgets/dialog
import widgets/toasts
import ../../src/leavers
import ../../src/people { Colleague }
import ./layout { Field }

pub view InviteDialog(staff: List<Colleague>, on.invited: Text, on.close) {
  var search = ""

  <dialog.Dialog aria-label="Invitation" on.close={on.close()}>
    <form
      on.submit={
        // allow(unchecked-edit): This form only adds someone, and starts out blank.
        id = await Server.people.invite(form)
        await on.invited(id)
        await on.close()
      }
    >
      <h2>"Invite someone"</h2>
      <Field label="Their name" name="name" required autocomplete="off" autofocus/>
      <Field label="Their email" name="email" type="email" required autocomplete="off"/>
      <div>
        <label>
          "Their manager"
          <combobox.SearchableSelect
            name="manager_id"
            options={matching(staff, @search)}
            on.search={@search = value}
            required
          />
        </label>
      </div>
      <footer>
        <button type="button" on.click={on.close()}>"Cancel"</button>
        <button class="primary">"Send the invitation"</button>
      </footer>
    </form>
  </dialog.Dialog>
}

pub view PersonPanel(person: Colleague, staff: List<Colleague>) {
  var draft = Draft.of(person.details)
  var search = ""
  live manager = matching(staff, "").first_where(it => it.value == person.details.manager_id)

  <aside class="card stack person-panel" aria-label="Details">
    <hgroup><h2>{person.details.name}</h2><p>{person.email}</p></hgroup>
    <form
      edits={edit @draft}
      key={person.id}
      on.submit={
        await Server.people.update(person.id, form)
        toasts.show("Saved.", kind: :success)
      }
    >
      <Field label="Name" value={edit @draft.name} required/>
      <div>
        <label>
          "Reports to"
          <combobox.SelectField
            value={edit @draft.manager_id}
            options={matching(staff, @search).filter(it => it.value != person.id)}
            saved={@manager}
            placeholder="Nobody"
            on.search={@search = value}
          />
        </label>
      </div>
      <button>"Save"</button>
    </form>
    if not person.is_me {
      <div class="row">
        if person.is_invited { <InviteAgainButton person={person}/> }
        <RoleButton person={person}/>
        <LeaveButton person={person} manager={@manager?.label else "their manager"}/>
      </div>
    }
  </aside>
}

view RoleButton(person: Colleague) {
  fn promote() {
    warning = "They'll see every desk, and can change anyone's role, including yours."
    if await dialog.confirm("Make {person.details.name} a director?", detail: warning) {
      await Server.people.set_director(person.id, true)
    }
  }

  if person.is_director {
    <button class="ghost small" on.click={await Server.people.set_director(person.id, false)}>
      "Remove as director"
    </button>
  } else {
    <button class="ghost small" on.click={await promote()}>"Make a director"</button>
  }
}

view InviteAgainButton(person: Colleague) {
  fn invite_again() {
    await Server.leavers.invite_again(person.id)
    toasts.show("A new link is on its way to {person.email}.", kind: :success)
  }

  <button class="ghost small" on.click={await invite_again()}>"Invite again"</button>
}

view LeaveButton(person: Colleague, manager: Text) {
  live decision = calls.deciding_on(person.details)

  fn mark_left() {
    question: Text = "Has {person.details.name} left?"
    effect: Text = "They'll be signed out. Their team and their open problems go to {manager}."
    if await dialog.confirm(
      question,
      detail: effect,
      accept: "They've left",
      is_destructive: true,
    ) {
      await Server.leavers.mark_left(person.id, @decision.seen)
    }
  }

  <button class="ghost small danger" on.click={await mark_left()}>"Mark as left"</button>
}

// People who share a name are told apart by their addresses.
fn matching(staff: [Colleague], search: Str) -> List<Option> {
  var counts = Map<Text, Int>()
  for person in staff { counts.get_or_insert(name_key(person), 0) += 1 }

  options = staff.map(person => {
    name = person.details.name
    is_shared = counts.get(name_key(person)) != 1
    Option { value: person.id, label: if is_shared { "{name} ({person.email})" } else { name } }
  })

  options.filter(option => text_search.contains(option.label, search))
}

// A page draws any run of spaces as one.
fn name_key(person: Colleague) -> Text {
  unicode.name_key(unicode.words(person.details.name).list().join(" "))
}
