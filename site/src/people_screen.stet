// The admins' list of accounts. For anyone else the query is refused, and they get the error page.
import icons { Icon }
import extra/data_table
import extra/data_table { DataTable }
import widgets/menus
import ../../src/people { Person }
import ../../src/roles { Role }
import ./layout { Field, Shell }

view PeopleScreen() at "/people" in Shell {
  live everyone = await Server.people.list()

  <title>"People"</title>
  <main class="flow">
    <header>
      <hgroup>
        <h1>"People"</h1>
        <p>
          "Anyone can join as a reader. Writers publish and rewrite, and admins give the roles."
        </p>
      </hgroup>
    </header>
    <div class="columns">
      <section class="wide">
        <h2>"Accounts"</h2>
        <PeopleTable everyone={@everyone}/>
      </section>
      <section><h2>"Invite someone"</h2><InvitationForm/></section>
    </div>
  </main>
}

view InvitationForm() {
  <form
    on.submit={
      await Server.people.invite(form)
      form.reset()
    }
  >
    <Field label="Their name" name="name" required autocomplete="off"/>
    <Field label="Their email" name="email" type="email" required autocomplete="off"/>
    <label>
      "Their role"
      <select name="role">
        for role in Role.all key role {
          <option value={role}>{role.name}</option>
        }
      </select>
    </label>
    <p class="muted">"An admin can demote or disable any other admin, including you."</p>
    <button class="primary">"Invite"</button>
  </form>
}

view PeopleTable(everyone: List<Person>) {
  live columns = [
    data_table.column("name", "Name", cell_class: "wrap"),
    data_table.column("email", "Email", cell_class: "wrap"),
    data_table.column("role", "Role", filter: true),
    data_table.actions_column("Manage"),
  ]
  live table =
    data_table.table(everyone, person => person.email, @columns, default_sort: "-role,name")

  <DataTable table={@table} label="Accounts">
    view cell(person, field) {
      match field {
        "role" => <RoleBadges person={person}/>
        "actions" => <PersonMenu person={person}/>
        else => "{@table.cell_text(person, field)}"
      }
    }
  </DataTable>
}

view RoleBadges(person: Person) {
  <span class="row">
    <span class="badge" class.primary={person.role != :reader}>{person.role.name}</span>
    if person.is_invited { <span class="badge warning">"invited"</span> }
    if person.is_disabled { <span class="badge danger">"disabled"</span> }
  </span>
}

view PersonMenu(person: Person) {
  <menus.Menu
    aria-label="Manage {person.email}"
    class="ghost icon"
    disabled={not person.may_change}
  >
    view label() { <Icon name={icons.ellipsis}/> }
    for role in Role.all.filter(it => it != person.role) key role {
      <menus.MenuItem on.click={Server.people.set_role(person.email, role)}>
        "Make {role.name}"
      </menus.MenuItem>
    }
    <menus.MenuItem on.click={Server.people.set_disabled(person.email, not person.is_disabled)}>
      if person.is_disabled { "Enable" } else { "Disable" }
    </menus.MenuItem>
    if person.is_invited {
      <menus.MenuItem on.click={Server.people.withdraw(person.email)}>
        "Withdraw the invitation"
      </menus.MenuItem>
    }
  </menus.Menu>
}
