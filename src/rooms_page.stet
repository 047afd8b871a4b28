// The table of all the rooms, which sets each one's loss beside its radiators.
import extra/term_ui as ui
import extra/tui { Run }
import ./app { App }
import ./editing
import ./house { House, Pump }
import ./sheet { Row, Sheet }
import ./units { watts_text, whole_watts }
import ./widgets { cell, cell_table, number_column }
import ./words

const bar_width = 14

pub fn show(edit state: App) {
  if state.tried.rooms.is_empty() { return welcome(edit state) }

  output_title = state.result.shown_water(state.tried).map(water => "At {water} °C") else "Gets"
  columns = [
    ui.TableColumn { title: "", width: :fixed(1) },
    ui.TableColumn { title: "Room" },
    number_column("Kept at", 7),
    number_column("Loses", 8),
    number_column(output_title, 9),
    number_column("Spare", 8),
    number_column("Needs", 7),
    ui.TableColumn { title: "", width: :fixed(bar_width) },
  ]
  rows = List.filled_by(state.tried.rooms.size, at => cells(state.tried, state.result, at))
  state.selected_room = cell_table("rooms", columns, rows, state.selected_room)
  ui.label("The whole house loses {watts_text(state.result.loss)}.", style: widgets.muted)
  if words.gain_warning(state.tried, state.result) is some(warning) {
    ui.text(warning, style: widgets.tight)
  }

  if ui.is_pressed(:enter, help: "open") { state.open_room() }
  add_room_key(edit state)
  if ui.is_pressed(:char('e'), help: "edit") { state.editor = editing.edit_room(state.room()) }
  if widgets.is_delete_pressed() { state.remove_room() }
}

fn add_room_key(edit state: App) {
  if ui.is_pressed(:char('a'), help: "add room") {
    state.editor = editing.new_room(state.plan.home.unused_id())
  }
}

fn welcome(edit state: App) {
  ui.text(
    "There are no rooms yet. Press a to add your first, or x to look around an example row house."
  )
  ui.spacer()
  add_room_key(edit state)
  if ui.is_pressed(:char('x'), help: "example") { state.load_example() }
}

fn cells(home: House, result: Sheet, at: Size) -> List<Run> {
  room = home.rooms[at]
  temperature = words.temperature_text(result.settled.inside(room))
  if not room.is_heated() {
    return ["", room.name, temperature, "unheated", "", "", "", ""].map(text => cell(text))
  }

  row = result.rows[at]
  alarm = if result.answer is :pump_too_cool { widgets.bad } else { widgets.tight }
  is_limit = result.limits.has(at)
  style = if is_limit { alarm } else { widgets.plain }
  [
    cell(if is_limit { "▶" } else { "" }, style),
    cell(room.name, style),
    cell(temperature, style),
    cell(watts_text(row.loss), style),
    cell(watts_text(row.output), style),
    cell("{spare_watts(row)} W", style),
    cell(words.needs_text(row), style),
    cell(bar(row, home.conditions.pump), if is_limit { alarm } else { widgets.good }),
  ]
}

// This agrees with the rounded columns beside it, except that a room that's just short never
// shows 0.
fn spare_watts(row: Row) -> Int {
  spare = whole_watts(row.output) - whole_watts(row.loss)
  if spare == 0 and row.output < row.loss { -1 } else { spare }
}

expect spare_watts(Row { loss: 100_200_000, output: 100_100_000, needs: none }) == -1

// Shows how much of the pump's range the room needs.
fn bar(row: Row, pump: Pump) -> Text {
  if row.needs is some(water) and water <= pump.hottest {
    filled = ((water - pump.coolest + 1) * bar_width).ceil_div(pump.hottest - pump.coolest + 1)
    return "■".repeat(filled) + "·".repeat(bar_width - filled)
  }

  "■".repeat(bar_width - 1) + "!"
}
