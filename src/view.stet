// The whole screen: the answer at the top, a page below it, and the keys that work everywhere.
import extra/term_ui as ui
import extra/tui { Run, Style }
import ./app { App }
import ./editing
import ./form_dialog
import ./room_page
import ./rooms_page
import ./upgrades_page
import ./widgets { cell }
import ./words

// This runs again after every key, so it changes the state only inside a handler.
// `save_comparison` is given the text to save, and returns what to tell the user.
pub fn show(edit state: App, save_comparison: fn(Str) -> Text) {
  ui.intercept_keys(_ => {
    state.notice.clear()
    false
  })

  ui.column(padding: (1, 0), () => {
    header(state)
    ui.separator()
    match state.page {
      :rooms => rooms_page.show(edit state)
      :room => room_page.show(edit state)
      :upgrades => upgrades_page.show(edit state, save_comparison)
    }

    if state.save_problem is some(problem) { ui.text("Not saved: {problem}", style: widgets.bad) }
    if not state.notice.is_empty() { ui.text(state.notice, style: widgets.accent) }
    ui.separator()
    ui.key_help()
    common_keys(edit state)
  })

  form_dialog.show(edit state)
}

// These have a line of help of their own, below the page's.
fn common_keys(edit state: App) {
  if ui.is_pressed(:char('v')) {
    state.page = if state.page is :upgrades { :rooms } else { :upgrades }
  }

  if ui.is_pressed(:char('c')) {
    state.editor = editing.edit_conditions(state.plan.home.conditions)
  }

  if ui.is_pressed(:char('u')) { state.undo() }
  if ui.is_pressed(:char('q')) { ui.quit() }

  other_page = if state.page is :upgrades { "view rooms" } else { "view upgrades" }
  help = [("v", other_page), ("c", "cold day and pump"), ("u", "undo"), ("q", "quit")]
  var runs = List<Run>()
  if state.editor is none {
    for (key, action) in help {
      runs.extend([cell(key, Style { bold: true }), cell(" {action}  ", widgets.muted)])
    }
  }

  ui.styled_text(runs, wraps: false)
}

fn header(state: App) {
  ui.row(gap: 2, () => {
    ui.label("Room by Room Heat Sheet", style: widgets.accent)
    ui.spacer()
    ui.label(words.conditions_text(state.tried.conditions), style: widgets.muted)
  })

  if state.tried.rooms.is_empty() { return }
  style = Style {
    bold: true,
    color: if state.result.answer is :pump_too_cool { :red } else { :green },
  }

  ui.text(words.verdict(state.tried, state.result), style: style)
  ui.text(words.outlook(state.tried, state.result))

  ticked = state.plan.upgrades.count(upgrade => upgrade.is_ticked)
  if ticked > 0 {
    ui.label(words.ticked_text(ticked, state.comparison.as_it_stands), style: widgets.good)
  }
}
