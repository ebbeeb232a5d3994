// A file's condition, as the list and the inspector show it.
import ../rules/file_state { Condition }

table tone(condition: Condition) -> Literal {
  :gone or :on_tape => "danger"
  :at_risk          => "warning"
  :weakened         => ""
  :whole            => "success"
}

pub view ConditionBadge(condition: Condition) {
  <span class="badge {tone(condition)}">{condition.label}</span>
}
