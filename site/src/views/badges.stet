// Small labels that several screens use.
import icons { Icon }
import locale
import time { Date }
import ../rules/standings { Status }
import ../words

pub view StatusBadge(status: Status) {
  <span
    class="badge"
    class.danger={status is :due_soon | :check_notice}
    class.warning={status is :missed | :check_dates}
    class.success={status == :keeping}
    class.hue-1={status == :ending}
  >
    {words.status(status)}
  </span>
}

// Names the document that a term came from.
pub view Source(title: Str) {
  <cite><Icon name={icons.file_text}/>{title}</cite>
}

// A leaf from a tear-off calendar. The text beside it has to give the date too.
pub view Leaf(day: Date, is_urgent: Bool = false) {
  <div class="leaf" class.urgent={is_urgent} aria-hidden="true">
    <span>{locale.date(day, :short_month)}</span>
    <b>"{day.day}"</b>
    <small>"{day.year}"</small>
  </div>
}
