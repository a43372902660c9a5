// Every nest in the colony, by area.
import icons { Icon }
import locale
import text_search
import unicode
import extra/text_order
import ../../share/brood { Stage }
import ../../src/account
import ../../src/log { NestDetails }
import ../../src/nests { ListedNest }
import ./layout { Shell }
import ./nest_drawing { NestDrawing }
import ./nest_forms { NewNestDialog }
import ./parts { Stat }

view ColonyScreen(edit search: Text = "", edit stage: Stage? = none) at "/nests" in Shell {
  live me = await Server.account.me()
  live colony = await Server.nests.list()
  live shown = @colony.filter(
    it => is_match(it.nest, @search) and (@stage is none or @stage == it.brood.stage)
  )
  var is_adding = false

  <title>"Nests"</title>
  <header>
    <hgroup><h1>"Nests"</h1><p>"The colony, as the field team last found it."</p></hgroup>
    if @me.allowed.has(:write_log) {
      <button class="primary" on.click={@is_adding = true}>
        <Icon name={icons.plus}/>"Add a nest"
      </button>
    }
  </header>
  <dl class="stats">
    <Stat label="Nests" value={@colony.size}/>
    <Stat label="Eggs" value={@colony.sum(it => it.brood.eggs)}/>
    <Stat label="Chicks" value={@colony.sum(it => it.brood.chicks)}/>
    <Stat label="Fledged" value={@colony.sum(it => it.brood.fledged)}/>
  </dl>
  <div class="row filters">
    <input type="search" aria-label="Search" placeholder="Find a nest" value={edit @search}/>
    <select aria-label="Stage" value={edit @stage}>
      <option value="">"Every stage"</option>
      for choice in Stage.all { <option value={choice.name}>{choice.label}</option> }
    </select>
  </div>
  if @shown.is_empty() {
    <p class="empty">
      if @colony.is_empty() {
        "The field team hasn't added any nests yet."
      } else {
        "No nest matches that."
      }
    </p>
  }
  for area in by_area(@shown) key area.name {
    <section>
      <h2>{area.name}</h2>
      <ul class="nests">
        for listed in area.nests { <NestCard listed={listed}/> }
      </ul>
    </section>
  }
  if @is_adding {
    <NewNestDialog areas={by_area(@colony).map(it => it.name)} on.close={@is_adding = false}/>
  }
}

fn is_match(nest: NestDetails, search: Str) -> Bool {
  text_search.contains("{nest.code} {nest.area} {nest.pair else ""}", search.trim())
}

data Area { name: Text, nests: List<ListedNest> = [] }

// An area is the same one however it's capitalized.
fn by_area(colony: [ListedNest]) -> List<Area> {
  var by_name = Map<Text, Area>()
  for listed in colony {
    name = listed.nest.area
    by_name.get_or_insert(unicode.name_key(name), Area { name }).nests.push(listed)
  }

  by_name.values().sorted_by(area => text_order.sort_key(area.name))
}

view NestCard(listed: ListedNest) {
  <li>
    <a class="card" href="/nests/{listed.id}">
      <NestDrawing brood={listed.brood}/>
      <h3><span class="code">{listed.nest.code}</span>" {listed.nest.pair else ""}"</h3>
      <p class.danger={listed.brood.stage is :adult_lost | :lost}>{listed.brood.summary()}</p>
      if listed.latest is some(report) {
        <small class="muted">"{locale.date(report.date)} · {report.headline()}"</small>
      }
    </a>
  </li>
}
