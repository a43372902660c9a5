// The admins' list of accounts. For anyone else the query is refused, and they get the error page.
import avatar { Avatar }
import editing { Draft }
import icons { Icon }
import widgets/menus
import widgets/toasts
import ../../share/roles { Role }
import ../../src/log { Name }
import ../../src/people { Person }
import ./layout { Shell }
import ./parts { Field, FormButtons, Modal }

view PeopleScreen() at "/team" in Shell {
  live everyone = await Server.people.list()

  <title>"Team"</title>
  <header><hgroup><h1>"Team"</h1><p>"Who can sign in, and what they can see."</p></hgroup></header>
  <div class="with-aside">
    <ul class="list card team">
      for person in @everyone { <PersonRow person={person}/> }
    </ul>
    <InvitationForm/>
  </div>
}

view PersonRow(person: Person) {
  var is_renaming = false

  <li tabindex="-1">
    <Avatar name={person.name}/>
    <div>{person.name}<small>{person.email}</small></div>
    if not person.may_change { <small class="muted">"You"</small> }
    if person.is_invited { <span class="badge warning">"Invited"</span> }
    if person.is_disabled { <span class="badge danger">"Disabled"</span> }
    <span class="badge">{person.role.title}</span>
    <menus.Menu class="ghost icon" aria-label="Change {person.name}">
      view label() { <Icon name={icons.ellipsis}/> }
      <menus.MenuItem on.click={@is_renaming = true}>"Change the name"</menus.MenuItem>
      if person.may_change { <AccessItems person={person}/> }
    </menus.Menu>
    if @is_renaming {
      <NameDialog person={person} on.close={@is_renaming = false}/>
    }
  </li>
}

view AccessItems(person: Person) {
  for role in Role.all.filter(it => it != person.role) key role {
    <menus.MenuItem on.click={await Server.people.set_role(person.id, role)}>
      "Make {role.title.lower_ascii()}"
    </menus.MenuItem>
  }
  <menus.MenuItem on.click={await Server.people.set_disabled(person.id, not person.is_disabled)}>
    if person.is_disabled { "Enable" } else { "Disable" }
  </menus.MenuItem>
  if person.is_invited {
    <menus.MenuItem on.click={await Server.people.withdraw(person.id)}>
      "Withdraw the invitation"
    </menus.MenuItem>
  }
}

view NameDialog(person: Person, on.close) {
  var draft = Draft<Name>.of(person.name)

  <Modal title="Change the name" on.close={on.close()}>
    <form
      edits={edit @draft}
      key={person.id}
      on.submit={
        await Server.people.rename(person.id, form)
        on.close()
      }
    >
      <Field label="Name" value={edit @draft} autocomplete="off" required/>
      <FormButtons submit="Save" on.cancel={on.close()}/>
    </form>
  </Modal>
}

view InvitationForm() {
  <form
    class="card"
    on.submit={
      await Server.people.invite(form)
      form.reset()
      toasts.show("Their invitation is on its way.", kind: :success)
    }
  >
    <h2>"Invite someone"</h2>
    <Field label="Their name" name="name" required autocomplete="off"/>
    <Field label="Their email" name="email" type="email" required autocomplete="off"/>
    <fieldset class="roles">
      <legend>"Their role"</legend>
      for role in Role.all {
        <label>
          <input type="radio" name="role" value={role.name} required/>
          <span>{role.title}<small>{role.duties}</small></span>
        </label>
      }
    </fieldset>
    <button class="primary">"Invite"</button>
  </form>
}
