// Each kind of event has one color and one icon, wherever it's shown.
import icons { Icon }
import ../rules/runs { Kind }

fn icon_for(kind: Kind) -> icons.Drawing {
  match kind {
    :turn => icons.corner_up_right
    :ramp => icons.triangle_right
    :shift => icons.package
    :slip => icons.waves
    :traction => icons.shield_check
    :obstacle => icons.traffic_cone
    :stop => icons.hand
    :restart => icons.play
    :dropout => icons.wifi_off
    :reconnect => icons.wifi
    :help => icons.bell_ring
    :dock => icons.flag
  }
}

// A round badge. It's hollow and struck through for an event that doesn't happen.
pub view Badge(kind: Kind, is_absent: Bool = false, is_faint: Bool = false) {
  <span class="event kind-{kind.name}" class.absent={is_absent} class.faint={is_faint}>
    <Icon name={icon_for(kind)}/>
  </span>
}

// Stands in for an event that the log ended too soon to show or to rule out.
pub view Unknown() { <span class="event question">"?"</span> }
