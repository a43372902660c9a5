// Every nest in the colony.
import ../../src/nests
import ./layout { Shell }

view ColonyScreen() at "/nests" in Shell {
  live colony = await Server.nests.list()

  <title>"Nests"</title>
  <h1>"Nests"</h1>
  <ul class="list">
    for listed in @colony { <li>{listed.nest.code}</li> }
  </ul>
}
