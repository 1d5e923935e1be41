// The manager's list of accounts.
import icons { Icon }
import extra/data_table { column, DataTable }
import widgets/dialog
import widgets/menus
import widgets/toasts
import ../../src/people { Person }
import ../../src/roles { Role }
import ./layout { Field, Shell }

view PeopleScreen() at "/people" in Shell {
  live everyone = await Server.people.list()
  var is_inviting = false
  live columns = [
    column("name", "Name"),
    column("email", "Email"),
    column("role", "Role", filter: true),
    data_table.actions_column("Actions"),
  ]
  live table = data_table.table(@everyone, person => person.id, @columns, default_sort: "-role")

  <title>"People"</title>
  <main class="flow">
    <header>
      <hgroup><h1>"People"</h1><p>"Invite your hosts. Customers join by themselves."</p></hgroup>
      <button class="primary" on.click={@is_inviting = true}>"Invite someone"</button>
    </header>
    <DataTable table={@table} label="People">
      view cell(person, field) {
        match field {
          "role" => <Standing person={person}/>
          "actions" => if person.may_change { <PersonMenu person={person}/> }
          else => "{@table.cell_text(person, field)}"
        }
      }
    </DataTable>
    if @is_inviting { <InviteDialog on.close={@is_inviting = false}/> }
  </main>
}

view Standing(person: Person) {
  <span class="badge" class.primary={person.role is not :customer}>{person.role.name}</span>
  if person.is_invited { " " <span class="badge warning">"invited"</span> }
  if person.is_disabled { " " <span class="badge danger">"disabled"</span> }
}

view PersonMenu(person: Person) {
  fn confirm_leaving(question: Str) -> Bool {
    detail = if person.role is :customer {
      "Their upcoming calls will be canceled."
    } else {
      "Their hours will go. Their upcoming calls will be handed over, or canceled if nobody is free."
    }

    await dialog.confirm(question, detail: detail, accept: "Go ahead", is_destructive: true)
  }

  fn set_role(role: Role) {
    if role is :customer and not await confirm_leaving("Take {person.name} off the team?") {
      return
    }

    await Server.people.set_role(person.id, role)
  }

  fn set_disabled(is_disabled: Bool) {
    if is_disabled and not await confirm_leaving("Disable {person.name}?") { return }
    await Server.people.set_disabled(person.id, is_disabled)
  }

  <menus.Menu class="ghost icon" aria-label="Change {person.email}">
    view label() { <Icon name={icons.ellipsis}/> }
    for role in Role.all if role != person.role {
      <menus.MenuItem on.click={await set_role(role)}>"Make {role.name}"</menus.MenuItem>
    }
    <menus.MenuItem on.click={await set_disabled(not person.is_disabled)}>
      if person.is_disabled { "Enable" } else { "Disable" }
    </menus.MenuItem>
    if person.is_invited {
      <menus.MenuItem on.click={await Server.people.withdraw(person.id)}>
        "Withdraw invitation"
      </menus.MenuItem>
    }
  </menus.Menu>
}

view InviteDialog(on.close) {
  <dialog.Dialog aria-label="Invitation" on.close={on.close()}>
    <form
      on.submit={
        await Server.people.invite(form)
        toasts.show("The invitation is on its way.", kind: :success)
        on.close()
      }
    >
      <h2>"Invite someone"</h2>
      <Field label="Their name" name="name" required autocomplete="off"/>
      <Field label="Their email" name="email" type="email" required autocomplete="off"/>
      <label>
        "Their role"
        <select name="role" value="host">
          for role in Role.all { <option value={role}>{role.name}</option> }
        </select>
      </label>
      <p class="muted">"A manager can demote or disable any other manager, including you."</p>
      <footer>
        <button type="button" on.click={on.close()}>"Cancel"</button>
        <button class="primary">"Invite"</button>
      </footer>
    </form>
  </dialog.Dialog>
}
