// An enrollment's dates, as the list of children and the family's calendar show them.
import ../../src/timeline { Timeline }

pub view TimelineList(timeline: Timeline) {
  if not timeline.lines.is_empty() {
    <ul class="timeline">
      for i, line in timeline.lines key i { <li>{line}</li> }
    </ul>
  }
}

pub view LeftBadge(timeline: Timeline) {
  if timeline.has_left { <span class="badge">"Left"</span> }
}
