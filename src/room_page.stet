// One room's walls, windows, ventilation and radiators, with the heat that passes through each.
import extra/term_ui as ui
import extra/tui { Style }
import ./app { App }
import ./editing
import ./house { Beyond, House, Room, Surface }
import ./loss
import ./output { radiator_output }
import ./parts { Part, far_side, parts_of }
import ./settling { Settled }
import ./sheet { Row }
import ./units { Microwatts, SquareMeters, WaterTemperature, short, watts_text }
import ./widgets { cell, cell_table, number_column }
import ./words

const columns = [
  ui.TableColumn { title: "Part", width: :weighted(3) },
  ui.TableColumn { title: "Beyond it, or details", width: :weighted(4) },
  number_column("m²", 6),
  number_column("U", 5),
  number_column("Loses", 7),
  number_column("Gives", 7),
]

pub fn show(edit state: App) {
  room = state.tried.rooms[state.selected_room]
  settled = state.result.settled
  water = state.result.shown_water(state.tried)
  summary = summary_text(settled, room, state.result.rows[state.selected_room], water)
  ui.styled_text([cell("‹ {room.name} ›", Style { bold: true }), cell(summary)])

  rows = parts_of(state.tried, room).map(part => {
    is_upgraded = state.plan.is_upgraded(part.id(room))
    var texts = cell_texts(state.tried, settled, room, part, water)
    if is_upgraded { texts[0].add(" *") }
    texts.map(text => cell(text, if is_upgraded { widgets.good } else { widgets.plain }))
  })

  state.selected_part = cell_table("parts", columns, rows, state.selected_part)

  keys(edit state)
}

fn summary_text(settled: Settled, room: Room, row: Row, water: WaterTemperature?) -> Text {
  temperature = words.temperature_text(settled.inside(room))
  if room.is_heated() and water is some(degrees) {
    balance = "loses {watts_text(row.loss)}, gets {watts_text(row.output)} at {degrees} °C"
    " at {temperature} {balance}, and needs {words.needs_text(row)}."
  } else if settled.inside(room) is none {
    " at {temperature} is unheated, and no heat can get in or out to settle it."
  } else {
    " at {temperature} is unheated, and gains as much as it loses."
  }
}

fn keys(edit state: App) {
  if ui.is_pressed(:char('w'), help: "wall") {
    state.editor = editing.new_surface(state.plan.home, state.room(), state.plan.home.unused_id())
  }

  if ui.is_pressed(:char('g'), help: "glass") { state.add_window() }
  if ui.is_pressed(:char('r'), help: "radiator") {
    state.editor = editing.new_radiator(state.room(), state.plan.home.unused_id())
  }

  if ui.is_pressed(:char('e'), help: "edit") or ui.is_pressed(:enter) {
    state.editor = editing.edit_part(state.plan.home, state.room(), state.part())
  }

  if ui.is_pressed(:char('t'), help: "try upgrade") {
    state.editor = editing.new_upgrade(state.plan, state.room(), state.part())
  }

  if widgets.is_delete_pressed() { state.remove_part() }
  if ui.is_pressed(:left) { state.step_room(-1) }
  if ui.is_pressed(:right) { state.step_room(1) }
  if ui.is_pressed(:escape, help: "back") { state.page = :rooms }
}

fn cell_texts(
  home: House,
  settled: Settled,
  room: Room,
  part: Part,
  water: WaterTemperature?,
) -> List<Text> {
  match part {
    :surface(surface) => [
      surface.name,
      beyond_text(home, settled, far_side(surface, room)),
      "{SquareMeters.units(surface.solid_area())}",
      short(surface.u_value),
      watts_text(loss_through(home, settled, room, surface, loss.solid_conductance(surface))),
      "",
    ]
    :window(surface, window) => [
      "└ {window.name}",
      "in a wall of {short(surface.area)} m²",
      "{window.area}",
      short(window.u_value),
      watts_text(loss_through(home, settled, room, surface, loss.window_conductance(window))),
      "",
    ]
    :ventilation => [
      "Ventilation",
      "{short(room.volume)} m³, {words.ventilation_text(room.ventilation)}",
      "",
      "",
      watts_text(loss.ventilation_loss(settled, room, home.conditions.outside)),
      "",
    ]
    :radiator(radiator) => [
      radiator.name,
      "rated {words.rating_text(radiator.rating)}",
      "",
      "",
      "",
      if room.temperature is some(air) and water is some(degrees) {
        watts_text(radiator_output(radiator.rating, degrees, home.conditions.pump.drop, air))
      } else {
        "off"
      },
    ]
  }
}

fn loss_through(
  home: House,
  settled: Settled,
  room: Room,
  surface: Surface,
  conductance: Int,
) -> Microwatts {
  loss.loss_to(home, settled, room, far_side(surface, room), conductance)
}

fn beyond_text(home: House, settled: Settled, beyond: Beyond) -> Text {
  "{words.beyond_name(home, beyond)}, {words.temperature_text(settled.beyond(home, beyond))}"
}
