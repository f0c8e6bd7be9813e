// The admins' list of accounts. For anyone else the query is refused, and they get the error page.
import fields
import icons { Icon }
import messages { translate }
import extra/data_table { DataTable, FilterOption, actions_column, column }
import widgets/dialog
import widgets/menus
import widgets/toasts
import ../../src/people
import ../../src/people { Person }
import ../../src/roles { Role }
import ./layout { Field, Layout }
import ./words { say }

view PeopleScreen() at "/people" in Layout {
  live everyone = await Server.people.list()
  live role_options = Role.all.map(it => FilterOption { value: it.name, label: role_name(it) })
  live columns = [
    column("name", translate("Name")),
    column("email", translate("Email")),
    column("role", translate("Role"), options: @role_options),
    actions_column(translate("Actions")),
  ]
  live rows = @everyone.map(it => Row { name: it.name, email: it.email, role: it.role, person: it })
  live table = data_table.table(@rows, row => row.person.id, @columns, default_sort: "name")

  <title>{translate("People")}</title>
  <h1>{translate("People")}</h1>
  <div class="columns">
    <div class="wide">
      <DataTable table={@table} label={translate("People")}>
        view cell(row, field) {
          match field {
            "role" => <Status person={row.person}/>
            "actions" => if row.person.may_change { <PersonMenu person={row.person}/> }
            else => "{@table.cell_text(row, field)}"
          }
        }
      </DataTable>
    </div>
    <div><InviteForm/></div>
  </div>
}

data Row { name: Text, email: Text, role: Role, person: Person }

Row is fields.Fields

fn role_name(role: Role) -> Text {
  match role {
    :resident => translate("Resident")
    :facilitator => translate("Facilitator")
    :admin => translate("Admin")
  }
}

view Status(person: Person) {
  "{role_name(person.role)} "
  if person.is_invited { <span class="badge">{translate("Invited")}</span> }
  if person.is_disabled { <span class="badge danger">{translate("Disabled")}</span> }
}

view PersonMenu(person: Person) {
  fn disable() {
    is_sure = await dialog.confirm(
      say(:confirm_disabling(person.name)),
      detail: translate("They'll be signed out, and lose their places in upcoming sessions."),
      accept: translate("Disable the account"),
      is_destructive: true,
    )
    if is_sure { await Server.people.set_disabled(person.id, true) }
  }

  <menus.Menu class="ghost icon" aria-label={say(:change(person.email))}>
    view label() { <Icon name={icons.ellipsis}/> }
    for role in Role.all {
      <menus.RadioItem
        checked={role == person.role}
        on.click={Server.people.set_role(person.id, role)}
      >
        {role_name(role)}
      </menus.RadioItem>
    }
    <hr/>
    if person.is_disabled {
      <menus.MenuItem on.click={Server.people.set_disabled(person.id, false)}>
        {translate("Enable")}
      </menus.MenuItem>
    } else {
      <menus.MenuItem on.click={await disable()}>{translate("Disable")}</menus.MenuItem>
    }
    if person.is_invited {
      <menus.MenuItem on.click={Server.people.withdraw(person.id)}>
        {translate("Withdraw the invitation")}
      </menus.MenuItem>
    }
  </menus.Menu>
}

view InviteForm() {
  <form
    class="card"
    on.submit={
      await Server.people.invite(form)
      form.reset()
      toasts.show(translate("The invitation is on its way."), kind: :success)
    }
  >
    <h2>{translate("Invite someone")}</h2>
    <Field label={translate("Their name")} name="name" required autocomplete="off"/>
    <Field label={translate("Their email")} name="email" type="email" required autocomplete="off"/>
    <label>
      {translate("Their role")}
      <select name="role" value="facilitator">
        for role in Role.all { <option value={role}>{role_name(role)}</option> }
      </select>
    </label>
    <p class="muted">
      {translate("An admin can demote or disable any other admin, including you.")}
    </p>
    <button class="primary">{translate("Invite")}</button>
  </form>
}
