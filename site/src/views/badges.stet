// Small labels that several screens use.
import ../rules/standings { Status }
import ../words

pub view StatusBadge(status: Status) {
  <span
    class="badge"
    class.danger={status == :due_soon}
    class.warning={status == :missed}
    class.success={status == :keeping}
    class.hue-1={status == :ending}
  >
    {words.status(status)}
  </span>
}
