// A lead's list of accounts. For anyone else the query is refused, and they get the error page.
import calls { Seen }
import icons { Icon }
import locale
import unicode
import extra/data_table
import widgets/menus
import widgets/toasts
import ../../src/account { UserName }
import ../../src/calendar
import ../../src/people { Person }
import ../../src/roles { Role }
import ../../src/standing { Invitee }
import ./form_parts { Field, FormButtons, FormDialog }
import ./layout { Shell }
import ./zone_form { ZoneForm }

view PeopleScreen() at "/people" in Shell {
  live everyone = await Server.people.list()
  live me = await Server.account.me()
  live team_calendar = await Server.calendar.current()
  var is_inviting = false

  <title>"Team"</title>
  <header>
    <hgroup>
      <h1>"Team"</h1>
      <p>"Everyone logs time. Leads also propose cleanups and commit to them."</p>
    </hgroup>
    <button class="primary" on.click={@is_inviting = true}>
      <Icon name={icons.user_plus}/>"Invite someone"
    </button>
  </header>
  <PeopleTable everyone={@everyone} is_admin={@me.is_admin}/>
  <ZoneForm current={@team_calendar}/>
  if @is_inviting {
    <InviteDialog everyone={@everyone} is_admin={@me.is_admin} on.close={@is_inviting = false}/>
  }
}

view PeopleTable(everyone: List<Person>, is_admin: Bool) {
  live columns = [
    data_table.column("name", "Name"),
    data_table.column("email", "Email"),
    data_table.column("role", "Role"),
    data_table.actions_column("Actions"),
  ]
  live table = data_table.table(everyone, person => person.id, @columns, default_sort: "name")

  <data_table.Table table={@table} label="People">
    view cell(person, field) {
      match field {
        "name" => <PersonName person={person}/>
        "actions" => if person.may_change { <PersonMenu person={person} is_admin={is_admin}/> }
        else => "{@table.cell_text(person, field)}"
      }
    }
  </data_table.Table>
  if @table.page_count > 1 { <data_table.Footer table={@table}/> }
}

view PersonName(person: Person) {
  <span class="row">
    {person.name}
    if person.is_invited { <span class="badge">"Invited"</span> }
    if person.standing.is_disabled { <span class="badge warning">"Disabled"</span> }
  </span>
}

view PersonMenu(person: Person, is_admin: Bool) {
  live decision = calls.deciding_on(person.standing)
  live is_disabled = person.standing.is_disabled

  <menus.Menu class="ghost icon" aria-label="Manage {person.email}">
    view label() { <Icon name={icons.ellipsis}/> }
    for role in Role.all.filter(it => is_admin and it != person.role) key role {
      <menus.MenuItem on.click={report(await Server.people.set_role(@decision.seen, role))}>
        "Make {role.name}"
      </menus.MenuItem>
    }
    <menus.MenuItem
      on.click={report(await Server.people.set_disabled(@decision.seen, not @is_disabled))}
    >
      if @is_disabled { "Enable" } else { "Disable" }
    </menus.MenuItem>
    if person.is_invited {
      <menus.MenuItem on.click={Server.people.withdraw(@decision.seen)}>
        "Withdraw the invitation"
      </menus.MenuItem>
    }
  </menus.Menu>
}

// This stays until it's dismissed, since the list no longer has these people.
fn report(withdrawn: [Invitee]) {
  if withdrawn.is_empty() { return }
  invitations = if withdrawn.size == 1 { "invitation" } else { "invitations" }
  guests = locale.list(withdrawn.map(it => "{it.name} ({it.email})"))
  toasts.show("Withdrew their {invitations} to {guests}.", duration: 0s)
}

view InviteDialog(everyone: List<Person>, is_admin: Bool, on.close) {
  // The form covers the list, so whoever fills it in doesn't see a later change.
  var as_opened = everyone

  fn invite(name: UserName, email: Text, role: Role) {
    shown = @as_opened.first_where(it => unicode.equals_no_case(it.email, email))

    // allow(unchecked-edit): This comes from `as_opened`, which no refresh changes.
    await Server.people.invite(name, email, role, Seen.of(shown?.standing))
  }

  <FormDialog title="Invite someone to the team" on.close={on.close()}>
    <form
      on.submit={
        await invite(form)
        toasts.show("The invitation is on its way.", kind: :success)
        on.close()
      }
    >
      <Field label="Their name" name="name" required autocomplete="off"/>
      <Field label="Their email" name="email" type="email" required autocomplete="off"/>
      <label>
        "Their role"
        <select name="role">
          for role in Role.all.filter(it => is_admin or it is :engineer) key role {
            <option value={role}>{role.name}</option>
          }
        </select>
      </label>
      if is_admin {
        <p class="muted">"An admin can demote or disable any other admin, including you."</p>
      }
      <FormButtons accept="Invite" on.cancel={on.close()}/>
    </form>
  </FormDialog>
}
