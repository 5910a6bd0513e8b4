// An enrollment's dates, as the list of children and the family's calendar show them.
import ../../src/plans { Plans }

pub view PlanList(plans: Plans) {
  if not plans.lines.is_empty() {
    <ul class="plans">
      for i, line in plans.lines key i { <li>{line}</li> }
    </ul>
  }
}

pub view LeftBadge(plans: Plans) {
  if plans.has_left { <span class="badge">"Left"</span> }
}
