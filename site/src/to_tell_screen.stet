// The sponsors who have something to hear, with those who have a loss to hear about at the top.
import avatar { Avatar }
import icons { Icon }
import locale
import time
import ../../share/news { News, Urgency }
import ../../src/overview { Summary }
import ./layout { Shell }
import ./parts { is_shown, ShowAll, Stat }
import ./reports { NewsMark }

view ToTellScreen() at "/to-tell" in Shell {
  live everyone = await Server.overview.everyone()

  <title>"To tell"</title>
  <header>
    <hgroup>
      <h1>"To tell"</h1><p>"Losses come first, and then whoever has waited longest."</p>
    </hgroup>
    if @everyone.any(it => it.urgency is :loss) {
      <a class="button" href="/to-tell/mail-losses">"Mail those with a loss"</a>
    }
    if @everyone.any(it => it.untold > 0) {
      <a class="button primary" href="/to-tell/mail-everyone">
        <Icon name={icons.mails}/>"Mail everyone"
      </a>
    }
  </header>
  <dl class="stats">
    for urgency in Urgency.all {
      <Stat label={urgency.label} value={@everyone.count(it => it.urgency == urgency)}/>
    }
  </dl>
  if @everyone.is_empty() {
    <p class="empty">"There are no sponsors yet." <a href="/sponsors">"Add the first one"</a></p>
  } else if @everyone.all(it => it.untold == 0) {
    <p class="empty">"Everyone has heard all the news from their nest."</p>
  }
  for urgency in [Urgency.loss, Urgency.correction, Urgency.news] {
    <Group urgency={urgency} sponsors={@everyone.filter(it => it.urgency == urgency)}/>
  }
}

view Group(urgency: Urgency, sponsors: List<Summary>) {
  var shows_all = false

  if sponsors.is_empty() { return }
  <section class="group-{urgency.name}">
    <h2>{urgency.label}</h2>
    <ul class="waiting">
      for i, sponsor in sponsors if is_shown(i, @shows_all) {
        if sponsor.lead is some(lead) { <WaitingRow sponsor={sponsor} lead={lead}/> }
      }
    </ul>
    <ShowAll size={sponsors.size} shows_all={edit @shows_all}/>
  </section>
}

view WaitingRow(sponsor: Summary, lead: News) {
  <li>
    <a class="card" href="/sponsors/{sponsor.id}">
      <Avatar name={sponsor.name}/>
      <span class="who">
        <strong>{sponsor.name}</strong><small>"{sponsor.untold} untold"</small>
        if sponsor.has_letter_waiting { <span class="badge primary">"Letter waiting"</span> }
      </span>
      <NewsMark item={lead}/>
      <span class="what">
        <span>"{lead.headline()} at " <span class="code">{lead.nest_code}</span></span>
        <small>"{locale.date(lead.report.date)} · {age(lead.report.date, parts.today)}"</small>
      </span>
      <Icon class="wide-only muted" name={icons.chevron_right}/>
    </a>
  </li>
}

fn age(date: time.Date, today: time.Date) -> Text {
  days = time.days_between(date, today)
  if days <= 0 { "today" } else { "{days.with_noun("day", "days")} ago" }
}
