// The staff's list of accounts. For anyone else the query is refused, and they get the error page.
import icons { Icon }
import widgets/dialog
import widgets/menus { Menu, MenuItem }
import widgets/toasts
import ../../src/account
import ../../src/people { Person }
import ../../src/roles { Role }
import ./layout { Field, Shell }

view PeopleScreen() at "/people" in Shell {
  live everyone = await Server.people.list()
  live me = await Server.account.me()

  <title>"People"</title>
  <hgroup>
    <h1>"People"</h1>
    <p>"Helpers see everyone's answers, take bookings and confirm plans."</p>
  </hgroup>
  <div class="with-aside">
    <ul class="list">
      for person in @everyone { <PersonRow person={person} is_farmer={@me.is_farmer}/> }
    </ul>
    <InviteForm is_farmer={@me.is_farmer}/>
  </div>
}

view InviteForm(is_farmer: Bool) {
  <form
    class="card"
    on.submit={
      await Server.people.invite(form)
      form.reset()
    }
  >
    <h2>"Invite someone"</h2>
    <Field label="Their name" name="name" required autocomplete="off"/>
    <Field label="Their email" name="email" type="email" required autocomplete="off"/>
    <label>
      "Their role"
      <select name="role">
        for role in Role.all.filter(it => is_farmer or it is :camper) key role {
          <option value={role}>{role.name}</option>
        }
      </select>
    </label>
    if is_farmer {
      <p class="muted">"A farmer can demote or disable any other farmer, including you."</p>
    }
    <button class="primary">"Invite"</button>
  </form>
}

view PersonRow(person: Person, is_farmer: Bool) {
  <li tabindex="-1">
    <div>{person.name} <small>{person.email}</small></div>
    if person.is_invited { <span class="badge warning">"invited"</span> }
    if person.is_disabled { <span class="badge danger">"disabled"</span> }
    <span class="badge">{person.role.name}</span>
    <PersonMenu person={person} is_farmer={is_farmer}/>
  </li>
}

view PersonMenu(person: Person, is_farmer: Bool) {
  fn set_role(role: Role) {
    if await dialog.confirm("Make {person.email} a {role.name}?", accept: "Change their role") {
      await Server.people.set_role(person.id, role)
    }
  }

  fn invite_again() {
    await Server.people.invite_again(person.id)
    toasts.show("A new link is on its way.", kind: :success)
  }

  <Menu class="ghost icon" aria-label="Change {person.email}" disabled={not person.may_change}>
    view label() { <Icon name={icons.ellipsis}/> }
    for role in Role.all if is_farmer and role != person.role {
      <MenuItem on.click={await set_role(role)}>"Make {role.name}"</MenuItem>
    }
    <MenuItem on.click={await Server.people.set_disabled(person.id, not person.is_disabled)}>
      if person.is_disabled { "Enable" } else { "Disable" }
    </MenuItem>
    if person.is_invited {
      <MenuItem on.click={await invite_again()}>"Invite again"</MenuItem>
      <MenuItem on.click={await Server.people.withdraw(person.id)}>"Delete"</MenuItem>
    }
  </Menu>
}
