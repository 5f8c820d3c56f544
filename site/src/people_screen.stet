// The referees' list of accounts. For anyone else the query is refused, and they get the error
// page.
import avatar { Avatar }
import icons { Icon }
import widgets/dialog
import widgets/menus
import ../../src/account
import ../../src/people { Person }
import ../../src/roles { Role }
import ./layout { Field, Shell }

view PeopleScreen() at "/people" in Shell {
  live everyone = await Server.people.list()
  live me = await Server.account.me()
  live is_admin = @me.role is :admin

  <title>"People"</title>
  <hgroup>
    <h1>"People"</h1>
    <p>"Nobody referees their own match, so an office whose referees play needs more than one."</p>
  </hgroup>
  <div class="ringside">
    <ul class="list">
      for person in @everyone { <PersonRow person={person}/> }
    </ul>
    <InviteForm is_admin={@is_admin}/>
  </div>
}

view InviteForm(is_admin: Bool) {
  <form
    class="card"
    on.submit={
      await Server.people.invite(form)
      form.reset()
    }
  >
    <h2>"Invite someone"</h2>
    <Field label="Their name" name="name" required autocomplete="off"/>
    <Field label="Their email" name="email" type="email" required autocomplete="off"/>
    <label>
      "Their role"
      <select name="role">
        for role in Role.all.filter(it => is_admin or it is :player) key role {
          <option value={role}>{role.name}</option>
        }
      </select>
    </label>
    if is_admin {
      <p class="muted">"An admin can demote or disable any other admin, including you."</p>
    }
    <button class="primary">"Invite"</button>
  </form>
}

view PersonRow(person: Person) {
  live has_menu = person.may_disable
    or person.may_enable
    or person.may_withdraw
    or not person.roles_offered.is_empty()

  <li tabindex="-1">
    <Avatar name={Str(person.name)}/>
    <div>
      <span class="name">{person.name}</span>
      <small>
        "{person.email} · {person.role.name}"
        if person.is_invited { " · invited" }
        if person.is_disabled { " · disabled" }
      </small>
    </div>
    if @has_menu { <PersonMenu person={person}/> }
  </li>
}

view PersonMenu(person: Person) {
  action disable() {
    skip if running

    detail = "They'll be signed out, and will lose any place that they have in the line."
    if await dialog.confirm("Disable {person.name}?", detail: detail, accept: "Disable them") {
      await Server.people.set_disabled(person.id, true)
    }
  }

  <menus.Menu class="ghost icon" aria-label="Change {person.email}">
    view label() { <Icon name={icons.ellipsis}/> }
    for role in person.roles_offered key role {
      <menus.MenuItem on.click={await Server.people.set_role(person.id, role)}>
        "Make {role.name}"
      </menus.MenuItem>
    }
    if person.may_enable {
      <menus.MenuItem on.click={await Server.people.set_disabled(person.id, false)}>
        "Enable"
      </menus.MenuItem>
    } else if person.may_disable {
      <menus.MenuItem on.click={disable()}>"Disable"</menus.MenuItem>
    }
    if person.may_withdraw {
      <menus.MenuItem on.click={await Server.people.withdraw(person.id)}>
        "Withdraw the invitation"
      </menus.MenuItem>
    }
  </menus.Menu>
}
