// One sponsor: what they have yet to hear, their nests, and their history.
import icons { Icon }
import router
import widgets/dialog
import ../../src/account
import ../../src/amendments
import ../../src/book { Contact }
import ../../src/history
import ../../src/mailings
import ../../src/sponsors
import ../../src/sponsorships
import ../../src/story
import ./history_panel { HistoryPanel }
import ./layout { Shell }
import ./sponsor_forms { AnotherNestDialog, ContactDialog }
import ./sponsorship_card { SponsorshipCard }
import ./story_panel { StoryPanel }

view SponsorScreen(id: Text) at "/sponsors/{id}" in Shell {
  live me = await Server.account.me()
  live contact = await Server.sponsors.contact_of(id)
  live story = await Server.story.to_tick(id)
  live nests = await Server.sponsorships.of_sponsor(id)
  live lines = await Server.history.of_sponsor(id)
  live waiting_in = await Server.mailings.waiting_for(id)
  live losses = @story.untold.count(item => item.is_loss())
  var is_editing = false
  var is_adding_nest = false

  // The title has no name, since it stays in the browser's history.
  <title>"Sponsor"</title>
  <header>
    <h1>{@contact.name}</h1>
    if @me.allowed.has(:erase) {
      <button class="ghost" on.click={erase(id, @contact.name)}>"Erase"</button>
    }
    <button on.click={@is_editing = true}><Icon name={icons.pencil}/>"Edit details"</button>
  </header>
  if @losses > 0 {
    <p class="alert danger">
      "{@contact.name} has {@losses.with_noun("loss", "losses")} to hear about, and can't be asked to renew until they've been told."
    </p>
  }
  if @waiting_in is some(mailing) {
    <p class="alert primary">
      <span>
        "A letter is waiting in " <a href="/mailings/{mailing.id}">{mailing.name}</a>
        ". Its news stays untold until it's marked as sent there."
      </span>
    </p>
  }
  <div class="with-aside">
    <div class="stack">
      <StoryPanel
        sponsor_id={id}
        name={@contact.name}
        story={@story}
        writer={@me.name}
        may_waive={@me.allowed.has(:waive)}
      />
      <HistoryPanel sponsor_id={id} lines={@lines}/>
    </div>
    <div class="stack">
      <ContactCard contact={@contact}/>
      for sponsored in @nests key sponsored.standing.nest_id {
        <SponsorshipCard name={@contact.name} sponsored={sponsored}/>
      }
      <button on.click={@is_adding_nest = true}>
        <Icon name={icons.plus}/>"Sponsor another nest"
      </button>
    </div>
  </div>
  if @is_adding_nest {
    <AnotherNestDialog sponsor_id={id} on.close={@is_adding_nest = false}/>
  }
  if @is_editing {
    <ContactDialog id={id} contact={@contact} on.close={@is_editing = false}/>
  }
}

// This is outside the screen, which goes as soon as its sponsor does.
action erase(id: Text, name: Text) {
  skip if running

  detail = "Their details, sponsorships, history and letters will be deleted. This can't be undone."
  if await dialog.confirm("Erase {name}?", detail, accept: "Erase for good", is_destructive: true) {
    await Server.amendments.erase_sponsor(id)
    router.replace("/sponsors")
  }
}

view ContactCard(contact: Contact) {
  <section class="card stack contact">
    <h2>"How to reach them"</h2>
    if contact.email is some(address) {
      <p>
        <Icon name={icons.mail}/>
        to: Text = "{address}"
        <a href="mailto:{to}">{to}</a>
      </p>
    } else if contact.address.is_blank() {
      <p class="muted">"No address has been entered."</p>
    }
    if not contact.address.is_blank() {
      <p class="note"><Icon name={icons.map_pin}/>{contact.address}</p>
    }
    if not contact.notes.is_blank() {
      <p class="note"><Icon name={icons.sticky_note}/>{contact.notes}</p>
    }
  </section>
}
