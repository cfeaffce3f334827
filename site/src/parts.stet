// Small views that several screens draw.
import icons { Icon }
import ../../share/details { Kind }
import ../../share/period { Weeks, offered_weeks }

// The look has six hues, so the seventh kind, Other, is left gray.
pub view KindBadge(kind: Kind) {
  <span class="badge hue-{Int(kind) + 1}">{kind.label}</span>
}

// One figure in a <dl>.
pub view Stat(label: Str, figure: Str, hint: Str = "") {
  <div>
    <dt>{label}</dt>
    <dd>{figure}</dd>
    if not hint.is_empty() { <dd class="muted">{hint}</dd> }
  </div>
}

pub view EmptyState(title: Str, children: view()) {
  <div class="empty">
    <Icon name={icons.traffic_cone}/>
    <h2>{title}</h2>
    <p>children()</p>
  </div>
}

pub view PeriodPicker(edit weeks: Weeks) {
  <div class="segmented" role="group" aria-label="How far back to look">
    for choice in offered_weeks {
      <button aria-pressed={choice == @weeks} on.click={@weeks = choice}>"{choice} weeks"</button>
    }
  </div>
}
