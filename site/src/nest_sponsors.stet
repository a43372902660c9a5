// A nest's sponsors, with what each has yet to hear from it. Field staff never see this.
import icons { Icon }
import locale
import ../../src/overview { NestSponsor }
import ./parts { is_shown, ShowAll }

// The screen can't await this, since the server refuses it to field staff.
pub view NestSponsors(nest_id: Text) {
  live found = Server.overview.at_nest(nest_id)
  var shows_all = false

  sponsors = @found else return

  <section class="card stack" aria-label="Sponsors">
    <header class="row">
      <h2>"Sponsors"</h2>
      if sponsors.any(it => not it.untold.is_empty()) {
        <a class="button small end" href="/nests/{nest_id}/mail">
          <Icon name={icons.mails}/>"Mail those with news"
        </a>
      }
    </header>
    if sponsors.is_empty() { <p class="empty">"Nobody sponsors this nest."</p> }
    <ul class="list nest-sponsors">
      for i, sponsor in sponsors if is_shown(i, @shows_all) {
        <NestSponsorRow sponsor={sponsor}/>
      }
    </ul>
    <ShowAll size={sponsors.size} shows_all={edit @shows_all}/>
  </section>
}

view NestSponsorRow(sponsor: NestSponsor) {
  <li>
    <div class="words">
      <span class="row">
        <a href="/sponsors/{sponsor.id}">{sponsor.name}</a>
        match sponsor.status {
          some(:running | :asked(_)) => {}
          some(:ended(_)) => <span class="badge muted">"Ended"</span>
          none => <span class="badge muted">"No longer a sponsor"</span>
        }
      </span>
      if sponsor.untold.is_empty() { <small>"Nothing to hear from this nest"</small> }
      for item in sponsor.untold {
        <span class.danger={item.is_loss()}>
          "{item.headline()} " <time>{locale.date(item.report.date)}</time>
        </span>
      }
    </div>
  </li>
}
