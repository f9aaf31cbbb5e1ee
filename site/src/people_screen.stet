// The cutters' list of accounts. For anyone else the query is refused, and they get the error page.
import fields
import icons { Icon }
import extra/data_table { DataTable, FilterOption }
import widgets/menus { Menu, MenuItem }
import ../../src/account
import ../../src/people { Person }
import ../../src/roles { Role }
import ./layout { Field, Shell }

table role_label(role: Role) -> Str {
  :firefighter => "Firefighter"
  :cutter      => "Pattern cutter"
  :admin       => "Admin"
}

// The badges' words are in the row so that a search finds them.
data Row { person: Person, invited: Text?, disabled: Text? }

Row is fields.Fields

view PeopleScreen() at "/people" in Shell {
  live everyone = await Server.people.list()
  live is_admin = await Server.account.is_admin()
  live rows = @everyone.map(person => Row {
    person,
    invited: if person.is_invited { "Invited" } else { none },
    disabled: if person.is_disabled { "Disabled" } else { none },
  })

  live columns = [
    data_table.column("person.name", "Name"),
    data_table.column("person.email", "Email"),
    data_table.column(
      "person.role",
      "Role",
      options: Role.all.map(it => FilterOption { value: it.name, label: role_label(it) }),
      also_shows: ["invited", "disabled"],
    ),
    data_table.actions_column("Actions"),
  ]
  live table = data_table.table(@rows, row => row.person.id, @columns, default_sort: "person.name")

  <title>"People"</title>
  <h1>"People"</h1>
  <div class="with-aside">
    <div>
      <DataTable table={@table} label="People">
        view cell(row, field) {
          person = row.person
          match field {
            "person.role" => {
              "{role_label(person.role)} "
              if row.invited is some(words) { <span class="badge">{words}</span> }
              if row.disabled is some(words) { <span class="badge danger">{words}</span> }
            }
            "actions" => {
              if person.may_change { <PersonMenu person={person} is_admin={@is_admin}/> }
            }
            else => "{@table.cell_text(row, field)}"
          }
        }
      </DataTable>
    </div>
    <InviteForm is_admin={@is_admin}/>
  </div>
}

view InviteForm(is_admin: Bool) {
  <form
    class="card"
    on.submit={
      await Server.people.invite(form)
      form.reset()
    }
  >
    <h2>"Invite someone"</h2>
    <Field label="Their name" name="name" required autocomplete="off"/>
    <Field label="Their email" name="email" type="email" required autocomplete="off"/>
    <label>
      "Their role"
      <select name="role">
        for role in Role.all.filter(it => is_admin or it is :firefighter) key role {
          <option value={role}>{role_label(role)}</option>
        }
      </select>
    </label>
    if is_admin {
      <p class="muted">
        "A cutter sees every fitting. An admin can also demote or disable any other admin, including you."
      </p>
    }
    <button class="primary">"Invite"</button>
  </form>
}

view PersonMenu(person: Person, is_admin: Bool) {
  <Menu class="ghost icon small" aria-label="Change {person.email}">
    view label() { <Icon name={icons.ellipsis}/> }
    for role in Role.all.filter(it => is_admin and it != person.role) key role {
      <MenuItem on.click={await Server.people.set_role(person.id, role)}>
        "Make {role_label(role).lower_ascii()}"
      </MenuItem>
    }
    <MenuItem on.click={await Server.people.set_disabled(person.id, not person.is_disabled)}>
      if person.is_disabled { "Enable" } else { "Disable" }
    </MenuItem>
    if person.is_invited {
      <MenuItem on.click={await Server.people.withdraw(person.id)}>"Withdraw invitation"</MenuItem>
    }
  </Menu>
}
