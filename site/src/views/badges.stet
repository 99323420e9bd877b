// Small labels that several screens use.
import icons { Icon }
import ../rules/standings { Status }
import ../words

pub view StatusBadge(status: Status) {
  <span
    class="badge"
    class.danger={status == :due_soon}
    class.warning={status == :missed}
    class.success={status == :keeping}
    class.hue-1={status == :ending}
  >
    {words.status(status)}
  </span>
}

// Names the document that a term came from.
pub view Source(title: Str) {
  <cite><Icon name={icons.file_text}/>{title}</cite>
}
