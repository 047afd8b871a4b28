// How the results are put into words.
import unicode
import ./fitting { Misfit }
import ./house { Beyond, Conditions, House, Rating, Room, Ventilation }
import ./parts { Part, parts_of }
import ./sheet { Row, Sheet }
import ./units { FineTemperature, boiling, degrees_text, nearest_tenth, short, whole_watts }
import ./upgrading { Upgrade, Values, own_values }

// A longer list of rooms ends in "and 3 more".
const max_named_rooms = 3

const not_applicable = "–"

const unheated_advice = `You can make it unheated, in "Kept at".`

// If there's no answer, this adds what the worst room would need, so that two can still be
// compared.
pub fn answer_text(result: Sheet) -> Text {
  match result.answer {
    :water(water) => "{water} °C"
    :pump_too_cool => "none ({needs_text(result.rows[result.limits[0]])})"
    :no_heated_room => not_applicable
  }
}

pub fn needs_text(row: Row) -> Text {
  if row.needs is some(degrees) { "{degrees} °C" } else { ">{boiling} °C" }
}

// There's no temperature for a room that nothing settles.
pub fn temperature_text(temperature: FineTemperature?) -> Text {
  degrees_text(nearest_tenth(temperature else return "?"))
}

pub fn conditions_text(conditions: Conditions) -> Text {
  "{degrees_text(conditions.outside)} outside, pump {conditions.pump.coolest}–{conditions.pump.hottest} °C"
}

pub fn beyond_name(home: House, beyond: Beyond) -> Text {
  match beyond {
    :outside => "outside"
    :ground => "the ground"
    :neighbors => "the neighbors"
    :unheated_space(_) => "unheated space"
    :room(id) => home.room(id).name
  }
}

pub fn ventilation_text(ventilation: Ventilation) -> Text {
  changes = "{short(ventilation.air_changes)}/h"
  if ventilation.recovery == 0 { changes } else { "{changes}, {ventilation.recovery}% back" }
}

pub fn rating_text(rating: Rating) -> Text {
  if rating.exponent == house.usual_exponent { return "{rating.watts} W" }
  "{rating.watts} W, n {short(rating.exponent)}"
}

pub fn limits_text(home: House, result: Sheet) -> Text {
  match result.answer {
    :water(_) if result.limits.is_empty() => "the pump's minimum"
    :water(_) | :pump_too_cool => room_names(home, result.limits)
    :no_heated_room => not_applicable
  }
}

fn room_names(home: House, positions: [Size]) -> Text {
  var names = positions.first_items(max_named_rooms).map(at => home.rooms[at].name)
  if positions.size > max_named_rooms { names.push("{positions.size - max_named_rooms} more") }

  last = names.pop() else panic("there's a limit")
  if names.is_empty() { last } else { "{names.join(", ")} and {last}" }
}

// A shorter `limits_text`, for a narrow column.
pub fn worst_limit_text(home: House, result: Sheet) -> Text {
  if result.limits.size <= 1 { return limits_text(home, result) }
  "{home.rooms[result.limits[0]].name} +{result.limits.size - 1}"
}

pub fn outcome_text(home: House, result: Sheet) -> Text {
  match result.answer {
    :water(_) | :pump_too_cool => "{answer_text(result)}, held up by {limits_text(home, result)}"
    :no_heated_room => "no room is heated"
  }
}

pub fn ticked_text(ticked: Size, as_it_stands: Sheet) -> Text {
  line = "* With {ticked.with_noun("upgrade", "upgrades")} ticked."
  match as_it_stands.answer {
    :water(_) | :pump_too_cool => "{line} As the house stands: {answer_text(as_it_stands)}."
    :no_heated_room => line
  }
}

pub fn signed(number: Int) -> Text {
  if number > 0 { "+{number}" } else { "{number}" }
}

pub fn part_text(home: House, upgrade: Upgrade) -> Text {
  proved require upgrading.is_for_a_part(upgrade, home)

  (room, part) = upgrade.target(home)
  "{room.name}: {distinct_name(home, room, part)}"
}

// Parts that have the same name are counted down the room's page, as in "Window (2 of 3)".
fn distinct_name(home: House, room: Room, part: Part) -> Text {
  key = unicode.name_key(part.name())
  namesakes = parts_of(home, room).filter(other => unicode.name_key(other.name()) == key)
  if namesakes.size == 1 { return part.name() }
  at = namesakes.find(part) else panic("a part is on its room's page")
  "{part.name()} ({at + 1} of {namesakes.size})"
}

pub fn change_text(home: House, upgrade: Upgrade) -> Text {
  proved require upgrading.is_for_a_part(upgrade, home)

  (room, part) = upgrade.target(home)
  own = own_values(room, part)
  tried = own.changed_by(upgrade.change)
  values = "{values_text(own)} → {values_text(tried)}"
  if own is :window(before) and tried is :window(after) and after.area != before.area {
    areas = "{short(before.area)} → {short(after.area)} m²"
    return if after.u_value == before.u_value { areas } else { "{values}, {areas}" }
  }

  values
}

// A window's area is left out, since it's only mentioned if it changes.
fn values_text(values: Values) -> Text {
  match values {
    :surface(u_value) => "U {short(u_value)}"
    :window(opening) => "U {short(opening.u_value)}"
    :radiator(rating) => rating_text(rating)
    :ventilation(ventilation) => ventilation_text(ventilation)
  }
}

pub fn misfit_text(misfit: Misfit) -> Text {
  upgrade = "The upgrade of {misfit.window_name} to {short(misfit.area)} m²"
  trial = if misfit.is_alone { "by itself" } else { "with those ticked before it" }
  "{house.Problem.too_much_window.message} {upgrade} has to fit {trial}."
}

// The rooms that the water has to keep warm.
pub fn every_room_text(home: House) -> Str {
  if home.is_all_heated() { "every room" } else { "every heated room" }
}

pub fn verdict(home: House, result: Sheet) -> Text {
  limits = limits_text(home, result)
  match result.answer {
    :water(water) => "{water} °C water keeps {every_room_text(home)} warm. Held up by {limits}."
    :pump_too_cool =>
      "None: the pump's {home.conditions.pump.hottest} °C isn't enough for {limits}."
    :no_heated_room => "No room is heated."
  }
}

// Says what stands in the way of going lower, or of getting an answer at all.
pub fn outlook(home: House, result: Sheet) -> Text {
  worst = result.limits.first() else return ""
  if result.answer is :pump_too_cool {
    room = home.rooms[worst]
    if room.radiators.is_empty() { return "{room.name} has no radiator. {unheated_advice}" }

    return "{room.name} would need {needs_text(result.rows[worst])}."
  }

  next = result.next_limit(home.conditions.pump) else return ""
  "Next is {home.rooms[next].name}, at {needs_text(result.rows[next])}."
}

// A heated room that gains heat is calculated as if it were cooled, which chills the rooms around
// it. This goes by the watts that are shown, so that it agrees with the table.
pub fn gain_warning(home: House, result: Sheet) -> Text? {
  losses = result.rows.map(row => whole_watts(row.loss))
  gaining = List
    .filled_by(losses.size, at => Size(at))
    .filter(at => home.rooms[at].is_heated() and losses[at] < 0)
  most = try gaining.min_by(at => losses[at])

  var warning = "{home.rooms[most].name} would be warmer with no heating"
  others = gaining.size - 1
  if others > 0 {
    warning.add(", as would {others.with_noun("other room", "other rooms")}")
  }

  "{warning}.\n{unheated_advice}"
}
