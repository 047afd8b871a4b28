// The dialog in which a form is filled in.
import extra/term_ui as ui
import ./app { App }
import ./form { Entry }
import ./widgets

pub fn show(edit state: App) {
  edit editor = state.editor else return
  title = editor.form.title
  var is_accepted = false, is_canceled = false
  ui.dialog("form", title, width: :fixed(70), () => {
    var hint = ""
    for edit entry in editor.form.entries {
      if entry_row(edit entry) { is_accepted = true }
      if ui.has_focus(entry.field.name) { hint = entry.field.hint }
    }

    ui.separator()
    ui.text(hint, style: widgets.muted)
    ui.text(editor.refusal?.message else " ", style: widgets.bad)
    ui.label("type to replace a value  ↑↓ field  enter accept  escape cancel", style: widgets.muted)
    if ui.is_pressed(:escape) { is_canceled = true }
  })

  if is_canceled { state.editor = none }
  if is_accepted {
    state.accept_form()
    if state.editor?.refusal is some(refusal) { ui.focus(refusal.field.name) }
  }
}

// Returns true at Enter.
fn entry_row(edit entry: Entry) -> Bool {
  var is_entered = false
  ui.row(gap: 1, () => {
    style = if ui.has_focus(entry.field.name) { widgets.accent } else { widgets.plain }
    ui.label(entry.field.label, style: style, width: :fixed(22))
    is_entered = ui.text_input(entry.field.name, edit entry.typed, placeholder: entry.current)
  })

  is_entered
}
