// The first screen.
import ../../src/bays
import ./layout { Shell }

view OverviewScreen() at "/" in Shell {
  live bays = await Server.bays.list()

  <h1>"Bays"</h1>
  <ul class="list">
    for bay in @bays if not bay.is_retired { <li>{bay.name}</li> }
  </ul>
}
