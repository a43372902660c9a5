// The forms that add a sponsor, edit their details, and give them another nest.
import editing { Draft }
import router
import text_search
import widgets/combobox
import ../../src/book { Contact }
import ../../src/nests { ListedNest }
import ../../src/sponsors
import ../../src/sponsorships
import ./parts { a_year_after, Field, FormButtons, Modal }

pub view NewSponsorDialog(on.close) {
  var draft = Draft<Contact>.blank()

  <Modal title="Add a sponsor" on.close={on.close()}>
    // A computer may be shared with field staff, so no form about a sponsor is kept on it.
    <form
      data-never-store=""
      edits={edit @draft}
      key={1}
      on.submit={
        id = await Server.sponsors.add(form)
        router.push("/sponsors/{id}")
      }
    >
      <ContactFields contact={edit @draft}/>
      <SponsorshipFields/>
      <FormButtons submit="Add sponsor" on.cancel={on.close()}/>
    </form>
  </Modal>
}

pub view ContactDialog(id: Str, contact: Contact, on.close) {
  var draft = Draft.of(contact)

  <Modal title="Edit details" on.close={on.close()}>
    <form
      data-never-store=""
      edits={edit @draft}
      key={id}
      on.submit={
        await Server.sponsors.edit_contact(id, form)
        on.close()
      }
    >
      <ContactFields contact={edit @draft}/>
      <FormButtons submit="Save" on.cancel={on.close()}/>
    </form>
  </Modal>
}

pub view AnotherNestDialog(sponsor_id: Str, on.close) {
  <Modal title="Sponsor another nest" on.close={on.close()}>
    <form
      data-never-store=""
      on.submit={
        await Server.sponsorships.add(sponsor_id, form)
        on.close()
      }
    >
      <SponsorshipFields/>
      <FormButtons submit="Add nest" on.cancel={on.close()}/>
    </form>
  </Modal>
}

view ContactFields(edit contact: Draft<Contact>) {
  <div class="side-by-side">
    <Field label="Name" value={edit @contact.name} autocomplete="off" required/>
    <Field label="Email" type="email" value={edit @contact.email} autocomplete="off"/>
  </div>
  <div><label>"Address or phone" <textarea value={edit @contact.address}></textarea></label></div>
  <div>
    <label>
      "Good to know"
      <textarea
        value={edit @contact.notes}
        placeholder="Such as how they'd like to hear bad news"
      ></textarea>
    </label>
  </div>
}

view SponsorshipFields() {
  var typed = ""
  live colony = Server.nests.list()
  live options = @colony.map(it => nest_options(it, @typed))

  <div class="picker">
    <label for="nest">"Nest"</label>
    <combobox.SearchableSelect
      id="nest"
      name="nest_id"
      options={@options}
      mode={:auto_highlight}
      on.search={@typed = value}
      placeholder="Code, area or pair"
      required
    />
  </div>
  <div class="side-by-side">
    <Field label="Starts" name="term.starts" type="date" value={parts.today} required/>
    <Field
      label="Paid until"
      name="term.paid_until"
      type="date"
      value={a_year_after(parts.today)}
      required
    />
  </div>
}

fn nest_options(colony: [ListedNest], typed: Str) -> List<combobox.Option> {
  var options = colony.map(it => combobox.Option {
    value: it.id,
    label: "{it.nest.code} · {it.nest.area}{it.nest.pair.map(pair => " · {pair}") else ""}",
  })

  options.retain(option => text_search.contains(option.label, typed))
  options.truncate(100)
  options
}
