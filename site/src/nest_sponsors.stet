// A nest's sponsors, with what each has yet to hear from it. Field staff never see this.
import icons { Icon }
import locale
import ../../src/overview { NestSponsor }

const rows_at_first = 50

// The screen can't await this, since the server refuses it to field staff.
pub view NestSponsors(nest_id: Text) {
  live found = Server.overview.at_nest(nest_id)
  var shows_all = false

  sponsors = @found else return

  <section class="card stack" aria-label="Sponsors">
    <header class="row">
      <h2>"Sponsors"</h2>
      if sponsors.any(it => not it.untold.is_empty()) {
        <a class="button small end" href="/nests/{nest_id}/mail">
          <Icon name={icons.mails}/>"Mail those with news"
        </a>
      }
    </header>
    if sponsors.is_empty() { <p class="empty">"Nobody sponsors this nest."</p> }
    <ul class="list nest-sponsors">
      for i, sponsor in sponsors if @shows_all or i < rows_at_first {
        <SponsorRow sponsor={sponsor}/>
      }
    </ul>
    if sponsors.size > rows_at_first and not @shows_all {
      <button on.click={@shows_all = true}>"Show all {sponsors.size.with_commas()}"</button>
    }
  </section>
}

view SponsorRow(sponsor: NestSponsor) {
  <li>
    <div class="words">
      <span class="row">
        <a href="/sponsors/{sponsor.id}">{sponsor.name}</a>
        match sponsor.status {
          some(:running | :asked(_)) => {}
          some(:ended(_)) => <span class="badge muted">"Ended"</span>
          none => <span class="badge muted">"No longer a sponsor"</span>
        }
      </span>
      if sponsor.untold.is_empty() { <small>"Nothing to hear from this nest"</small> }
      for item in sponsor.untold {
        <span class.danger={item.is_loss()}>
          "{item.headline()} " <time>{locale.date(item.report.date)}</time>
        </span>
      }
    </div>
  </li>
}
