// The small marks that say what state something is in.
import ./rules/request { Scope }

pub view ScopeBadge(scope: Scope) {
  <span class="badge" class.success={scope == :full} class.warning={scope == :partial}>
    {scope.label}
  </span>
}
