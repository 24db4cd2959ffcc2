// The small marks that say what state something is in.
import icons
import ./rules/house { Kind }
import ./rules/repairs { Standing }
import ./rules/request { Scope }

pub view ScopeBadge(scope: Scope) {
  <span class="badge" class.success={scope == :full} class.warning={scope == :partial}>
    {scope.label}
  </span>
}

pub view StandingBadge(standing: Standing) {
  <span class="badge standing" data-standing={standing}>{standing.label}</span>
}

pub fn icon_of(kind: Kind) -> icons.Drawing {
  match kind {
    :outlet => icons.plug
    :switch => icons.toggle_left
    :junction => icons.git_fork
    :cable => icons.cable
    :fixture => icons.lightbulb
  }
}
