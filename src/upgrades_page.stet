// The comparison of the upgrades, where they're ticked and unticked.
import extra/term_ui as ui
import extra/tui { Run }
import ./app { App }
import ./editing
import ./house { House }
import ./report
import ./sheet { Sheet }
import ./widgets { cell, cell_table }
import ./words

const columns = [
  ui.TableColumn { title: "", width: :fixed(3) },
  ui.TableColumn { title: "Upgrade" },
  ui.TableColumn { title: "Alone, held up by", width: :fixed(19) },
  ui.TableColumn { title: "With ticked above", width: :fixed(19) },
]

pub fn show(edit state: App, save_comparison: fn(Str) -> Text) {
  if state.plan.upgrades.is_empty() {
    ui.text(
      "There are no upgrades yet. Open a room, select a window, a wall, a radiator or its ventilation, and press t to try one."
    )
    ui.spacer()
  } else {
    ui.text(
      "As the house stands: {words.outcome_text(state.plan.home, state.comparison.as_it_stands)}."
    )
    rows = List.filled_by(state.plan.upgrades.size, at => cells(state, at))
    state.selected_upgrade = cell_table("upgrades", columns, rows, state.selected_upgrade)
    keys(edit state, save_comparison)
  }

  if ui.is_pressed(:escape, help: "back") { state.page = :rooms }
}

fn keys(edit state: App, save_comparison: fn(Str) -> Text) {
  if ui.is_pressed(:char(' '), help: "tick") { state.toggle_upgrade() }
  if ui.is_pressed(:char('e'), help: "edit") or ui.is_pressed(:enter) {
    state.editor = editing.edit_upgrade(state.plan, state.selected_upgrade)
  }

  if widgets.is_delete_pressed() { state.remove_upgrade() }
  if ui.is_pressed(:char('s'), help: "save this comparison") {
    state.notice = save_comparison(report.comparison_text(state.plan, state.comparison))
  }
}

fn cells(state: App, at: Size) -> List<Run> {
  home = state.plan.home
  upgrade = state.plan.upgrades[at]
  trial = state.comparison.trials[at]
  before = state.comparison.as_it_stands
  description = "{words.part_text(home, upgrade)}\n{words.change_text(home, upgrade)}"
  [
    cell(if upgrade.is_ticked { "[x]" } else { "[ ]" }),
    cell(description),
    outcome_cell(home, trial.alone, before),
    if trial.stacked is some(stacked) { outcome_cell(home, stacked, before) } else { cell("") },
  ]
}

fn outcome_cell(home: House, result: Sheet, before: Sheet) -> Run {
  var answer = words.answer_text(result), style = widgets.plain
  match (before.answer, result.answer) {
    (:water(was), :water(water)) => {
      if water != was { answer.add(" ({words.signed(water - was)})") }
      if water < was { style = widgets.good }
    }
    (_, :water(_)) => style = widgets.good
    (_, :pump_too_cool) => style = widgets.bad
    (_, :no_heated_room) => {}
  }

  cell("{answer}\n{words.worst_limit_text(home, result)}", style)
}
