// Every release in the greenhouse.
import ../../src/account
import ../../src/releases
import ./layout { Shell }
import ./release_table { ReleaseTable }

view ReleasesScreen() at "/releases" in Shell {
  live me = await Server.account.me()
  live recorded = await Server.releases.list(none)

  <title>"Releases"</title>
  <header>
    <hgroup>
      <h1>"Releases"</h1>
      <p>
        if @me.is_grower {
          "To record one, " <a href="/">"choose its bay"</a> "."
        } else {
          "The grower records each release of predators."
        }
      </p>
    </hgroup>
  </header>
  <div class="stack">
    <ReleaseTable releases={@recorded} is_grower={@me.is_grower} has_many_bays/>
  </div>
}
