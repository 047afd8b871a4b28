// The whole screen: the answer at the top, a page below it, and the keys that work everywhere.
import extra/term_ui as ui
import extra/tui { Style }
import ./app { App }
import ./editing
import ./form_dialog
import ./room_page
import ./rooms_page
import ./widgets
import ./words

// This runs again after every key, so it changes the state only inside a handler.
pub fn show(edit state: App) {
  ui.intercept_keys(_ => {
    state.notice.clear()
    false
  })

  ui.column(padding: (1, 0), () => {
    header(state)
    ui.separator()
    match state.page {
      :rooms => rooms_page.show(edit state)
      :room => room_page.show(edit state)
    }

    if not state.notice.is_empty() { ui.text(state.notice, style: widgets.accent) }
    ui.separator()
    ui.key_help()
  })

  if ui.is_pressed(:char('c'), help: "cold day") {
    state.editor = editing.edit_conditions(state.plan.home.conditions)
  }

  if ui.is_pressed(:char('u'), help: "undo") { state.undo() }
  if ui.is_pressed(:char('q'), help: "quit") { ui.quit() }
  form_dialog.show(edit state)
}

fn header(state: App) {
  ui.row(gap: 2, () => {
    ui.label("Room by Room Heat Sheet", style: widgets.accent)
    ui.spacer()
    ui.label(words.conditions_text(state.tried.conditions), style: widgets.muted)
  })

  if state.tried.rooms.is_empty() { return }
  style = Style { bold: true, color: if state.result.water is none { :red } else { :green } }
  ui.text(words.verdict(state.tried, state.result), style: style)
  ui.label(words.outlook(state.tried, state.result))

  ticked = state.plan.upgrades.count(upgrade => upgrade.is_ticked)
  if ticked > 0 {
    without = words.answer_text(state.comparison.as_it_stands)
    ui.label(
      "* With {ticked.with_noun("upgrade", "upgrades")} ticked. As the house stands: {without}.",
      style: widgets.good,
    )
  }
}
