// A status always has its own icon and words, so that it can be told without its color.
import icons { Icon }
import ../../share/advice { Status }
import ./wording

pub view StatusBadge(status: Status) {
  <span class="badge toned {status.name}">
    <StatusIcon status={status}/>{wording.label(status)}
  </span>
}

pub view StatusIcon(status: Status) {
  match status {
    :needs_release => <Icon name={icons.triangle_alert}/>
    :waiting => <Icon name={icons.hourglass}/>
    :watch => <Icon name={icons.eye}/>
    :needs_count => <Icon name={icons.calendar_clock}/>
    :turning => <Icon name={icons.trending_down}/>
    :under_control => <Icon name={icons.check}/>
    :uncounted => <Icon name={icons.circle_dashed}/>
    :retired => <Icon name={icons.archive}/>
  }
}
