// Compares each room's loss with its radiators, to find the lowest water temperature that will do.
import ./house { House, Pump, Room }
import ./loss { house_loss, room_loss }
import ./output { room_output }
import ./settling { Settled, settle }
import ./units { Microwatts, WaterTemperature, boiling }

pub data Row {
  loss: Microwatts,
  // What the radiators give at the recommended temperature, or at the pump's hottest if there's
  // none.
  output: Microwatts,
  // The lowest water that would do for this room alone, even if it's too hot for the pump. Any
  // water does for an unheated room, so it has the pump's coolest, which isn't shown.
  needs: WaterTemperature?,
}

// The recommended water, or why there's none.
pub type Answer = water(WaterTemperature) | pump_too_cool | no_heated_room

pub data Sheet {
  answer: Answer,
  // The positions of the rooms that hold the temperature up, the worst first.
  limits: List<Size>,
  // One for each room, in the house's order.
  rows: List<Row>,
  loss: Microwatts,
  settled: Settled,
}

// Nothing is asked of an unheated room.
spec fn is_warm(home: House, settled: Settled, room: Room, water: WaterTemperature) -> Bool {
  not room.is_heated()
    or output.exact_room_output(room, water, home.conditions.pump.drop)
      >= loss.exact_room_loss(home, settled, room)
}

spec fn is_all_warm(home: House, settled: Settled, water: WaterTemperature) -> Bool {
  every room in home.rooms { is_warm(home, settled, room, water) }
}

// `needs` is the lowest degree from the pump's coolest to boiling that keeps this room warm, or
// none if there's no such degree.
spec fn is_need(home: House, settled: Settled, room: Room, needs: WaterTemperature?) -> Bool {
  coolest = home.conditions.pump.coolest
  (if needs is some(water) { coolest <= water and is_warm(home, settled, room, water) })
    and every cooler in coolest..(needs else boiling + 1) {
      not is_warm(home, settled, room, cooler)
    }
}

spec fn is_row_for(
  home: House,
  settled: Settled,
  room: Room,
  shown_at: WaterTemperature,
  row: Row,
) -> Bool {
  row.loss == loss.exact_room_loss(home, settled, room)
    and row.output == output.exact_room_output(room, shown_at, home.conditions.pump.drop)
    and is_need(home, settled, room, row.needs)
}

// For comparing rooms, one that no water can warm needs more than any other.
spec fn need_of(row: Row) -> Int { row.needs else boiling + 1 }

// What the whole house needs, on the same scale. Any water does for one with no heated room.
spec fn house_need(answer: Answer, pump: Pump) -> Int {
  match answer {
    :water(water) => water
    :pump_too_cool => pump.hottest + 1
    :no_heated_room => pump.coolest
  }
}

// A room that's warm stays so with warmer water. The prover can't follow the radiator curve that
// far, so test/curve.stet tries it at every temperature and exponent.
spec fn warmer_is_no_worse(home: House, settled: Settled, room: Room) -> Bool {
  every water: WaterTemperature {
    every warmer: WaterTemperature {
      if water <= warmer and is_warm(home, settled, room, water) {
        is_warm(home, settled, room, warmer)
      }
    }
  }
}

pub fn assess(home: House) -> Sheet {
  spec pump = home.conditions.pump

  // Everything below is for the temperatures that this very house settles at.
  claim result.settled == settle(home)

  // No water is recommended for a house that needs none, and no other house is taken for one.
  claim (result.answer is :no_heated_room) == every room in home.rooms { room.temperature is none }

  // The pump can make the recommended water, and it keeps every heated room warm.
  claim if result.answer is :water(water) {
    pump.coolest <= water <= pump.hottest and is_all_warm(home, result.settled, water)
  }

  // Nothing cooler would do. If there's no answer, nothing that the pump can make would.
  claim every cooler in pump.coolest..house_need(result.answer, pump) {
    not is_all_warm(home, result.settled, cooler)
  }

  // The rooms that are named are exactly those that are too cold one degree lower, or at the pump's
  // hottest if there's no answer.
  claim every at in result.limits { at < home.rooms.size }
  claim if house_need(result.answer, pump) == pump.coolest {
    result.limits.is_empty()
  } else {
    not result.limits.is_empty() and every at, room in home.rooms {
      result.limits.has(at)
        == not is_warm(home, result.settled, room, house_need(result.answer, pump) - 1)
    }
  }

  // Each row has its own room's loss, output and need.
  claim result.rows.size == home.rooms.size
  claim every at, room in home.rooms {
    is_row_for(
      home,
      result.settled,
      room,
      min(house_need(result.answer, pump), pump.hottest),
      result.rows[at],
    )
  }

  claim result.loss == home.rooms.sum(room => loss.exact_room_loss(home, result.settled, room))

  // No room needs more than the recommended water.
  claim if result.answer is not :pump_too_cool {
    every row in result.rows { need_of(row) <= house_need(result.answer, pump) }
  }

  // The rooms that are named are exactly those that need all of it, or more than the pump can make
  // if there's no answer. The one that needs the most comes first.
  claim if house_need(result.answer, pump) != pump.coolest {
    every at, room in home.rooms {
      if warmer_is_no_worse(home, result.settled, room) {
        result.limits.has(at) == (need_of(result.rows[at]) >= house_need(result.answer, pump))
      }
    }
  }

  claim every later in 1..result.limits.size {
    need_of(result.rows[result.limits[later - 1]]) >= need_of(result.rows[result.limits[later]])
  }

  // An unheated room gets no heat, and never holds the temperature up.
  claim every at, room in home.rooms {
    room.is_heated() or (result.rows[at].output == 0 and not result.limits.has(at))
  }

  settled = settle(home)
  losses = room_losses(home, settled)
  water = lowest_water(home, settled, losses)
  shown_at = water else home.conditions.pump.hottest
  rows =
    List.filled_by(losses.size, at => row_for(home, settled, home.rooms[at], losses[at], shown_at))
  var limits = match water {
    none => cold_rooms(home, settled, losses, home.conditions.pump.hottest)
    some(lowest) if lowest > home.conditions.pump.coolest =>
      cold_rooms(home, settled, losses, lowest - 1)
    some(_) => []
  }

  limits.sort_by(at => rows[at].urgency())
  answer: Answer = match water {
    none => :pump_too_cool
    some(_) if home.is_all_unheated() => :no_heated_room
    some(lowest) => :water(lowest)
  }

  Sheet { answer, limits, rows, loss: house_loss(home, settled), settled }
}

spec fn are_losses(home: House, settled: Settled, losses: [Microwatts]) -> Bool {
  losses.size == home.rooms.size
    and every at, room in home.rooms { losses[at] == loss.exact_room_loss(home, settled, room) }
}

fn room_losses(home: House, settled: Settled) -> List<Microwatts> {
  claim are_losses(home, settled, result)

  home.rooms.map(room => room_loss(home, settled, room))
}

fn lowest_water(home: House, settled: Settled, losses: [Microwatts]) -> WaterTemperature? {
  proved require are_losses(home, settled, losses)
  claim if result is some(water) {
    home.conditions.pump.coolest <= water <= home.conditions.pump.hottest
      and is_all_warm(home, settled, water)
  }

  claim every cooler in home.conditions.pump.coolest..(result
      else home.conditions.pump.hottest + 1) {
    not is_all_warm(home, settled, cooler)
  }

  pump = home.conditions.pump
  for water in pump.coolest..pump.hottest + 1 {
    if cold_rooms(home, settled, losses, water).is_empty() { return water }
  }

  none
}

// Returns the positions of the rooms that this water leaves too cold.
fn cold_rooms(
  home: House,
  settled: Settled,
  losses: [Microwatts],
  water: WaterTemperature,
) -> List<Size> {
  proved require are_losses(home, settled, losses)
  claim every at in result { at < home.rooms.size }
  claim every at, room in home.rooms { result.has(at) == not is_warm(home, settled, room, water) }
  claim result.is_empty() == is_all_warm(home, settled, water)

  var cold = List<Size>()
  for at, room in home.rooms {
    invariant every found in cold { found < at }

    if room.is_heated() and room_output(room, water, home.conditions.pump.drop) < losses[at] {
      cold.push(at)
    }
  }

  cold
}

fn row_for(
  home: House,
  settled: Settled,
  room: Room,
  heat_loss: Microwatts,
  shown_at: WaterTemperature,
) -> Row {
  proved require heat_loss == loss.exact_room_loss(home, settled, room)
  claim is_row_for(home, settled, room, shown_at, result)

  pump = home.conditions.pump
  Row {
    loss: heat_loss,
    output: room_output(room, shown_at, pump.drop),
    needs: water_needed(room, heat_loss, pump),
  }
}

fn water_needed(room: Room, heat_loss: Microwatts, pump: Pump) -> WaterTemperature? {
  if not room.is_heated() { return pump.coolest }
  for water in pump.coolest..=boiling {
    if room_output(room, water, pump.drop) >= heat_loss { return water }
  }

  none
}

// Sorts the room that needs the warmest water first. Among equals, that's the one whose radiators
// cover the least of its loss.
fn Row.urgency(self) -> (Int, F64) {
  claim result.0 == -need_of(self) and not result.1.is_nan()

  covered = if @loss > 0 { F64(@output) / F64(@loss) } else { F64.infinity() }
  (-(@needs else boiling + 1), covered)
}

// Returns the position of the room that would be the limit if the present ones were dealt with.
// That's none if the pump's coolest water would then be enough.
pub fn Sheet.next_limit(self, pump: Pump) -> Size? {
  claim if result is some(next) { next < @rows.size and @could_be_next(next, pump) }
  claim every at, row in @rows {
    if @could_be_next(at, pump) {
      result is some(next) and need_of(row) <= need_of(@rows[next])
    }
  }

  List
    .filled_by(@rows.size, at => Size(at))
    .filter(at => not @limits.has(at) and @rows[at].needs != some(pump.coolest))
    .min_by(at => @rows[at].urgency())
}

spec fn Sheet.could_be_next(self, at: Size, pump: Pump) -> Bool {
  @rows.get(at) is some(row) and need_of(row) != pump.coolest and not @limits.has(at)
}

// The room that's said to be next is heated, and needs less than the recommended water. It would
// hold the temperature up at what it needs: it's too cold a degree lower, and no other room needs
// more, apart from the present limits.
pub proof fn next_room_would_be_the_limit(home: House, found: Sheet, next: Size) {
  require found == assess(home), found.next_limit(home.conditions.pump) == some(next)

  claim home.rooms[next].is_heated()
  claim if found.answer is :water(water) {
    found.rows[next].needs is some(needs)
      and home.conditions.pump.coolest < needs < water
      and is_warm(home, found.settled, home.rooms[next], needs)
      and not is_warm(home, found.settled, home.rooms[next], needs - 1)
      and every at, row in found.rows { found.limits.has(at) or need_of(row) <= needs }
  }
}

// Returns the water temperature that the rows' outputs are for, or none if no radiator is on.
pub fn Sheet.shown_water(self, home: House) -> WaterTemperature? {
  match @answer {
    :water(water) => water
    :pump_too_cool => home.conditions.pump.hottest
    :no_heated_room => none
  }
}
