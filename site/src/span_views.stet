// What the rows of holidays, requests and closures share.
import locale
import widgets/dialog
import ../../share/spans { Span }

pub fn span_text(days: Span) -> Text {
  if days.first == days.last { return "{locale.date(days.first)} · 1 day" }
  "{locale.date(days.first, :month_and_day)} to {locale.date(days.last)} · {days.size()} days"
}

// Asks before it cancels the rest of a holiday or a closure, which `title` names.
pub view CancelButton(title: Str, has_begun: Bool, on.end) {
  live verb = if has_begun { "Cut short" } else { "Cancel" }
  live label = "{@verb} {title}"

  action end() {
    skip if running

    detail = "Its days after today will count again, so a match may be due sooner."
    if await dialog.confirm("{@label}?", detail: detail, accept: "Yes", decline: "Keep it") {
      await on.end()
    }
  }

  <button class="small" aria-label={@label} on.click={end()}>{@verb}</button>
}
