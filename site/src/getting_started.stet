// Takes the place of the bays until there are some.
import icons { Icon }

pub view GettingStarted(is_grower: Bool) {
  if is_grower {
    <ol class="steps">
      <li class="card">
        <Icon name={icons.sprout}/>
        <h2><a href="/settings">"List your bays"</a></h2>
        <p>"Each one gets its own chart of pests against predators."</p>
      </li>
      <li class="card">
        <Icon name={icons.sliders_horizontal}/>
        <h2><a href="/settings">"Set your limits"</a></h2>
        <p>
          "List your pests and their predators, with the ratio that's acceptable and the wait after a release, and choose your time zone."
        </p>
      </li>
      <li class="card">
        <Icon name={icons.users}/>
        <h2><a href="/people">"Invite your workers"</a></h2>
        <p>
          "Once a bay has had enough leaves counted in two weeks, you'll see which way it's going."
        </p>
      </li>
    </ol>
  } else {
    <p class="empty">"The grower hasn't listed any bays yet."</p>
  }
}
