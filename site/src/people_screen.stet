// The list of accounts, for secretaries and measurers. Anyone else gets the error page.
import avatar { Avatar }
import icons { Icon }
import widgets/menus { Menu, MenuItem }
import widgets/toasts
import ../../share/typed_text { without_controls }
import ../../src/account
import ../../src/people { Person }
import ../../src/roles { Role }
import ./layout { Field, Shell }

const club_roles: List<Role> = [:member, :secretary, :measurer]

view PeopleScreen() at "/people" in Shell {
  live everyone = await Server.people.list()
  live me = await Server.account.me()
  live gives_roles = @me.role is :measurer

  <title>"People"</title>
  <header>
    <hgroup>
      <h1>"People"</h1>
      <p>"Anyone can create an account, but they see nothing until they're let in."</p>
    </hgroup>
  </header>
  <div class="columns top">
    <ul class="list wide wrapping people">
      for person in @everyone.sorted_by(it => it.is_disabled or it.role is not :waiting) {
        <PersonRow person={person} gives_roles={@gives_roles}/>
      }
    </ul>
    <InviteForm gives_roles={@gives_roles}/>
  </div>
}

view PersonRow(person: Person, gives_roles: Bool) {
  <li tabindex="-1">
    <Avatar name={without_controls(person.name)}/>
    <div>
      {person.name}
      <small>{person.email}</small>
      if person.invited_by is some(sender) { <small>"Invited by {sender}"</small> }
    </div>
    <span class="row end tight">
      if person.is_invited { <span class="badge">"Invited"</span> }
      if person.is_disabled {
        <span class="badge danger">"Disabled"</span>
      } else if person.role is :waiting {
        <button
          class="small"
          aria-label="Let in {person.email}"
          on.click={await Server.people.let_in(person.id)}
        >
          "Let in"
        </button>
      } else {
        <span class="badge" class.primary={person.role is not :member}>{person.role.title}</span>
      }
      if person.may_change { <PersonMenu person={person} gives_roles={gives_roles}/> }
    </span>
  </li>
}

view PersonMenu(person: Person, gives_roles: Bool) {
  <Menu class="ghost icon small" aria-label="Manage {person.email}">
    view label() { <Icon name={icons.ellipsis}/> }
    for role in club_roles.filter(it => gives_roles and it != person.role) key role {
      <MenuItem on.click={await Server.people.set_role(person.id, role)}>
        "Make {role.name}"
      </MenuItem>
    }
    <MenuItem on.click={await Server.people.set_disabled(person.id, not person.is_disabled)}>
      if person.is_disabled { "Enable" } else { "Disable" }
    </MenuItem>
    if person.is_invited {
      <MenuItem on.click={await Server.people.withdraw(person.id)}>"Withdraw invitation"</MenuItem>
    }
  </Menu>
}

view InviteForm(gives_roles: Bool) {
  <form
    class="card"
    on.submit={
      await Server.people.invite(form)
      form.reset()
      toasts.show("The invitation is on its way.", kind: :success)
    }
  >
    <h2>"Invite someone"</h2>
    <Field label="Their name" name="name" required autocomplete="off"/>
    <Field label="Their email" name="email" type="email" required autocomplete="off"/>
    <label>
      "Their role"
      <select name="role">
        for role in club_roles.filter(it => gives_roles or it is :member) key role {
          <option value={role}>{role.title}</option>
        }
      </select>
    </label>
    if gives_roles {
      <p class="muted">"A measurer can demote or disable any other measurer, including you."</p>
    }
    <button class="primary">"Invite"</button>
  </form>
}
