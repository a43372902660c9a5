// The renewals that are in hand, as a board that runs from held to asked.
import ../../share/renewal_stage { notice_days }
import ../../src/renewals { DueRenewal }
import ./layout { Shell }
import ./renewal_actions { RenewalButtons, Timing }

view RenewalsScreen() at "/renewals" in Shell {
  live due = await Server.renewals.due()

  <title>"Renewals"</title>
  <header>
    <hgroup>
      <h1>"Renewals"</h1>
      <p>
        "Sponsorships that run out within {notice_days} days. Open a request here before you write to ask."
      </p>
    </hgroup>
  </header>
  <div class="board">
    <Lane
      id="held"
      title="Held by a loss"
      empty="Nothing is held."
      cards={@due.filter(it => it.sponsored.stage is :held | :asked_and_held)}
    />
    <Lane
      id="ready"
      title="Ready to ask"
      empty="Nobody needs asking."
      cards={@due.filter(it => it.sponsored.stage is :ready)}
    />
    <Lane
      id="asked"
      title="Waiting for a reply"
      empty="No replies are due."
      cards={@due.filter(it => it.sponsored.stage is :asked)}
    />
  </div>
}

view Lane(id: HtmlName, title: Str, empty: Str, cards: List<DueRenewal>) {
  <section id={id} class="stack">
    <h2>"{title} " <span class="muted">"{cards.size}"</span></h2>
    if cards.is_empty() { <p class="empty">{empty}</p> }
    for renewal in cards
        key "{renewal.sponsored.standing.sponsor_id} {renewal.sponsored.standing.nest_id}" {
      <RenewalCard renewal={renewal}/>
    }
  </section>
}

view RenewalCard(renewal: DueRenewal) {
  live sponsored = renewal.sponsored
  live sponsor_id = @sponsored.standing.sponsor_id

  <article class="card">
    <h3 class="row">
      <a href="/sponsors/{@sponsor_id}">{renewal.sponsor_name}</a>
      <span class="code end">{@sponsored.nest.code}</span>
    </h3>
    <Timing standing={@sponsored.standing}/>
    if @sponsored.stage is :asked_and_held {
      <p class="timing danger">"Don't follow it up until they've heard."</p>
    }
    <div class="row">
      if @sponsored.stage is :held | :asked_and_held {
        <a class="button small" href="/sponsors/{@sponsor_id}">"Tell them first"</a>
      } else {
        <RenewalButtons name={renewal.sponsor_name} sponsored={@sponsored}/>
      }
    </div>
  </article>
}
