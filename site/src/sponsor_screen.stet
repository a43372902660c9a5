// One sponsor: what they have yet to hear, their nests, and their history.
import icons { Icon }
import ../../src/account
import ../../src/book { Contact }
import ../../src/letters
import ../../src/sponsors
import ./layout { Shell }
import ./sponsor_forms { ContactDialog }
import ./story_panel { StoryPanel }

view SponsorScreen(id: Text) at "/sponsors/{id}" in Shell {
  live me = await Server.account.me()
  live contact = await Server.sponsors.contact_of(id)
  live story = await Server.letters.story_for(id)
  live losses = @story.untold.count(item => item.is_loss())
  var is_editing = false

  // The title has no name, since it stays in the browser's history.
  <title>"Sponsor"</title>
  <header>
    <h1>{@contact.name}</h1>
    <button on.click={@is_editing = true}><Icon name={icons.pencil}/>"Edit details"</button>
  </header>
  if @losses > 0 {
    <p class="alert danger">
      "{@contact.name} has {@losses.with_noun("loss", "losses")} to hear about, and can't be asked to renew until they have."
    </p>
  }
  <div class="with-aside">
    <div class="stack">
      <StoryPanel sponsor_id={id} name={@contact.name} story={@story} writer={@me.name}/>
    </div>
    <div class="stack">
      <ContactCard contact={@contact}/>
    </div>
  </div>
  if @is_editing {
    <ContactDialog id={id} contact={@contact} on.close={@is_editing = false}/>
  }
}

view ContactCard(contact: Contact) {
  <section class="card stack contact">
    <h2>"How to reach them"</h2>
    if contact.email is some(address) {
      <p>
        <Icon name={icons.mail}/>
        to: Text = "{address}"
        <a href="mailto:{to}">{to}</a>
      </p>
    } else if contact.address.is_blank() {
      <p class="muted">"No address has been entered."</p>
    }
    if not contact.address.is_blank() {
      <p class="note"><Icon name={icons.map_pin}/>{contact.address}</p>
    }
    if not contact.notes.is_blank() {
      <p class="note"><Icon name={icons.sticky_note}/>{contact.notes}</p>
    }
  </section>
}
