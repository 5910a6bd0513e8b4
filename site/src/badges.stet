// The words and colors for whether a child fits, and for how a request stands.
import icons { Icon }
import ../../share/occupancy { Fit }
import ../../share/status { Status }

pub view FitBadge(fit: Fit) {
  match fit {
    :fits => <span class="badge fit success"><Icon name={icons.check}/>"Fits now"</span>
    :needs_teacher => <span class="badge fit warning">
      <Icon name={icons.user_plus}/>"Fits with one more teacher"
    </span>
    :no_space => <span class="badge fit danger"><Icon name={icons.ban}/>"Can't fit"</span>
  }
}

pub view StatusBadge(status: Status) {
  <span
    class="badge"
    class.primary={status is :waiting}
    class.success={status is :granted}
    class.danger={status is :declined | :canceled}
  >
    {status.title}
  </span>
}
