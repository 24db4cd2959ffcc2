// The small marks that say what state something is in.
import ./rules/repairs { Standing }
import ./rules/request { Scope }

pub view ScopeBadge(scope: Scope) {
  <span class="badge" class.success={scope == :full} class.warning={scope == :partial}>
    {scope.label}
  </span>
}

pub view StandingBadge(standing: Standing) {
  <span class="badge standing" data-standing={standing}>{standing.label}</span>
}
