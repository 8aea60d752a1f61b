// The area managers' list of accounts. Anyone else gets the error page.
import editing { Draft }
import fields
import icons { Icon }
import extra/data_table
import widgets/dialog
import widgets/menus
import widgets/toasts
import ../../src/account
import ../../src/people { Person }
import ../../src/roles { Role }
import ./layout { Field, Shell }

table role_title(role: Role) -> Str {
  :branch_manager => "Branch manager"
  :area_manager   => "Area manager"
  :admin          => "Admin"
}

data PersonRow { id: Text, name: Text, email: Text, role: Text }
PersonRow is fields.Fields

view PeopleScreen() at "/people" in Shell {
  live everyone = await Server.people.list()
  live me = await Server.account.me()

  <title>"People"</title>
  <hgroup>
    <h1>"People"</h1>
    <p>"Invite a branch manager here, and then give them a branch under Branches."</p>
  </hgroup>
  <div class="with-aside">
    <div><PeopleTable everyone={@everyone} is_admin={@me.is_admin}/></div>
    <div><InvitationForm is_admin={@me.is_admin}/></div>
  </div>
}

view PeopleTable(everyone: List<Person>, is_admin: Bool) {
  var renaming_id: Text? = none
  live rows = everyone.map(it => PersonRow {
    id: it.id,
    name: it.name,
    email: it.email,
    role: role_title(it.role),
  })

  live columns = [
    data_table.column("name", "Name"),
    data_table.column("email", "Email"),
    data_table.column("role", "Role"),
    data_table.actions_column("Change"),
  ]
  live table = data_table.table(@rows, row => row.id, @columns, default_sort: "name")

  <data_table.Table table={@table} label="People">
    view cell(row, field) {
      person = everyone.first_where(it => it.id == row.id) else return
      match field {
        "actions" => if person.may_change or person.may_rename {
          <PersonMenu person={person} is_admin={is_admin} on.rename={@renaming_id = person.id}/>
        }
        "role" => {
          "{row.role} "
          if person.is_invited { <span class="badge">"Invited"</span> }
          if person.is_disabled { <span class="badge danger">"Disabled"</span> }
        }
        else => "{@table.cell_text(row, field)}"
      }
    }
  </data_table.Table>
  if @table.page_count > 1 { <data_table.Footer table={@table}/> }
  if everyone.first_where(it => it.id == @renaming_id) is some(person) {
    <RenameDialog person={person} on.close={@renaming_id = none}/>
  }
}

view PersonMenu(person: Person, is_admin: Bool, on.rename) {
  <menus.Menu class="ghost icon small" aria-label="Change {person.email}">
    view label() { <Icon name={icons.ellipsis}/> }
    if person.may_rename {
      <menus.MenuItem on.click={on.rename()}>"Change name"</menus.MenuItem>
    }
    if person.may_change {
      for role in Role.all.filter(it => is_admin and it != person.role) key role {
        <menus.MenuItem on.click={await Server.people.set_role(person.id, role)}>
          "Make {role_title(role).lower_ascii()}"
        </menus.MenuItem>
      }
      <menus.MenuItem
        on.click={await Server.people.set_disabled(person.id, not person.is_disabled)}
      >
        if person.is_disabled { "Enable" } else { "Disable" }
      </menus.MenuItem>
      if person.is_invited {
        <menus.MenuItem on.click={await Server.people.withdraw(person.id)}>
          "Withdraw invitation"
        </menus.MenuItem>
      }
    }
  </menus.Menu>
}

view RenameDialog(person: Person, on.close) {
  var draft = Draft.of(person.name)

  <dialog.Dialog aria-label="Change a name" on.close={on.close()}>
    <form
      edits={edit @draft}
      key={person.id}
      on.submit={
        await Server.people.rename(person.id, form)
        on.close()
      }
    >
      <h2>"Change a name"</h2>
      <Field
        label="Name for {person.email}"
        hint="It's also shown beside all that they've already done."
        value={edit @draft}
        required
        autocomplete="off"
      />
      <footer>
        <button type="button" on.click={on.close()}>"Cancel"</button>
        <button class="primary">"Save"</button>
      </footer>
    </form>
  </dialog.Dialog>
}

view InvitationForm(is_admin: Bool) {
  <form
    class="card"
    on.submit={
      await Server.people.invite(form)
      form.reset()
      toasts.show("The invitation is on its way.", kind: :success)
    }
  >
    <h2>"Invite someone"</h2>
    <Field label="Their name" name="name" required autocomplete="off"/>
    <Field label="Their email" name="email" type="email" required autocomplete="off"/>
    <label>
      "Their role"
      <select name="role">
        for role in Role.all.filter(it => is_admin or it is :branch_manager) key role {
          <option value={role}>{role_title(role)}</option>
        }
      </select>
    </label>
    if is_admin {
      <p class="muted">"An admin can demote or disable any other admin, including you."</p>
    }
    <button class="primary">"Invite"</button>
  </form>
}
