// The editors' list of accounts. For anyone else the query is refused, and they get the error page.
import avatar { Avatar }
import icons { Icon }
import widgets/dialog { Dialog }
import widgets/menus { Menu, MenuItem }
import ../../src/people { Person }
import ../../src/roles { Role }
import ./late_press { send_press }
import ./layout { DialogButtons, Field, Shell }

view PeopleScreen() at "/people" in Shell {
  live roster = await Server.people.list()

  <title>"People"</title>
  <main class="flow">
    <hgroup>
      <h1>"People"</h1>
      <p>"Anyone can create an account, but they see nothing until you let them in."</p>
    </hgroup>
    <div class="columns">
      <section class="wide">
        <h2>"Accounts"</h2>
        <ul class="list">
          for person in @roster.people { <PersonRow person={person}/> }
        </ul>
      </section>
      <section class="stack">
        <h2>"Invite a colleague"</h2><InvitationForm seen={@roster.roster_revision}/>
      </section>
    </div>
  </main>
}

view InvitationForm(seen: Int) {
  <form
    on.submit={
      await Server.people.invite(seen, form)
      form.reset()
    }
  >
    <Field label="Their name" name="name" required autocomplete="off"/>
    <Field label="Their email" name="email" type="email" required autocomplete="off"/>
    <label>
      "Their role"
      <select name="role">
        for role in [Role.checker, Role.editor] key role {
          <option value={role}>{role.name}</option>
        }
      </select>
    </label>
    <p class="muted">"An editor can demote or disable any other, including you."</p>
    <button class="primary">"Invite"</button>
  </form>
}

view PersonRow(person: Person) {
  var is_renaming = false

  <li tabindex="-1">
    <Avatar name={person.name}/>
    <div><strong>{person.name}</strong><small>"{standing(person)} · {person.email}"</small></div>
    if person.role is :waiting and not person.is_disabled {
      <button aria-label="Let {person.email} in" on.click={await set_role(person, :checker)}>
        "Let in"
      </button>
    }
    <Menu class="ghost icon" aria-label="Change {person.email}">
      view label() { <Icon name={icons.ellipsis}/> }
      <MenuItem on.click={@is_renaming = true}>"Rename"</MenuItem>
      if person.may_change { <AccessItems person={person}/> }
    </Menu>
    if @is_renaming {
      <RenameDialog person={person} on.close={@is_renaming = false}/>
    }
  </li>
}

fn set_role(person: Person, role: Role) {
  await send_press(
    () => await Server.people.set_role(person.id, person.access_revision, role),
    () => await has_changed(person),
  )
}

fn set_disabled(person: Person, is_disabled: Bool) {
  await send_press(
    () => await Server.people.set_disabled(person.id, person.access_revision, is_disabled),
    () => await has_changed(person),
  )
}

fn has_changed(shown: Person) -> Bool {
  roster = await Server.people.list()
  roster.people.first_where(it => it.id == shown.id)?.access_revision != shown.access_revision
}

fn standing(person: Person) -> Text {
  if person.is_disabled { return "disabled" }
  if person.is_invited { "{person.role.name}, invited" } else { person.role.name }
}

view AccessItems(person: Person) {
  for role in Role.all.filter(it => it != person.role) key role {
    <MenuItem on.click={await set_role(person, role)}>
      if role is :waiting { "Take off the team" } else { "Make {role.name}" }
    </MenuItem>
  }
  <MenuItem on.click={await set_disabled(person, not person.is_disabled)}>
    if person.is_disabled { "Enable" } else { "Disable" }
  </MenuItem>
  if person.is_invited {
    <MenuItem on.click={await Server.people.withdraw(person.id)}>"Cancel the invitation"</MenuItem>
  }
}

view RenameDialog(person: Person, on.close) {
  <Dialog aria-label="Rename {person.email}" on.close={on.close()}>
    <form
      on.submit={
        await Server.people.rename(person.id, form)
        on.close()
      }
    >
      <Field label="The name to show for {person.email}" name="name" required autofocus/>
      <DialogButtons accept="Save" on.close={on.close()}/>
    </form>
  </Dialog>
}
