// The line at the foot of the screen or of a dialog, which says what the keys do there.
import extra/term_ui as ui
import extra/tui { Run, Style }

pub const key_style = Style { color: :cyan, bold: true }

pub fn show(keys: [(Str, Str)]) {
  var runs = List<Run>()
  for (key, action) in keys {
    runs.push(Run { text: " {key}", style: key_style })
    runs.push(Run { text: " {action} ", style: Style { dim: true } })
  }

  ui.styled_text(runs, wraps: false)
}
