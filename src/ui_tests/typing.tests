// The keys that enter a drawn house and its upgrades, and what the forms make of them.
import ../house { House, Id, Room, Surface }
import ../keys { down, escape, right, top }
import ../parts
import ../plan { Plan }
import ../sketches { Sketch }
import ../upgrading { Change, Upgrade }

// Starts on the table of rooms.
fn keys_to_open(sketch: Sketch, id: Id) -> Text {
  "{top}{down.repeat(sketch.rooms.count(other => other.id < id))}\r"
}

pub fn keys_to_select(sketch: Sketch, id: Id) -> Text {
  home = sketch.plan().home
  (owner, part) = parts.locate(home, id) else panic("that id is in the sketch")
  row = parts.parts_of(home, owner).find(part) else panic("a part is on its room's page")
  keys_to_open(sketch, owner.id) + down.repeat(row)
}

pub fn keys_for_values(change: Change) -> Text {
  match change {
    :u_value(u_value) => "{u_value}\r"
    :area(area) => "\t{area}\r"
    :opening(opening) => "{opening.u_value}\t{opening.area}\r"
    :watts(watts) => "{watts}\r"
    :exponent(exponent) => "\t{exponent}\r"
    :rating(rating) => "{rating.watts}\t{rating.exponent}\r"
    :air_changes(air_changes) => "{air_changes}\r"
    :recovery(recovery) => "\t{recovery}\r"
    :ventilation(air) => "{air.air_changes}\t{air.recovery}\r"
  }
}

fn keys_for_wall(sketch: Sketch, wall: Surface) -> Text {
  beyond = match wall.beyond {
    :outside => ""
    :ground => right.repeat(1)
    :neighbors => right.repeat(2)
    :unheated_space(temperature) => "{right.repeat(3)}\t{temperature}"
    :room(id) =>
      right.repeat(4 + sketch.rooms.count(other => other.id < id and other.id != wall.room))
  }

  var keys = "w\t{beyond}\t{wall.area}\t{wall.u_value}\r"
  for window in wall.windows { keys.add("g\t{window.area}\t{window.u_value}\r") }
  keys
}

pub fn keys_for_house(sketch: Sketch) -> Text {
  (day, pump) = (sketch.conditions, sketch.conditions.pump)
  var keys = "c{day.outside}\t{day.ground}\t{day.neighbors}\t"
  keys.add("{pump.coolest}\t{pump.hottest}\t{pump.drop}\r")
  for drawn in sketch.rooms {
    kept_at = drawn.temperature.map(degrees => "{degrees}") else "unheated"
    keys.add("a{drawn.name}\t{kept_at}\t{drawn.volume}\t")
    keys.add("{keys_for_values(:ventilation(drawn.ventilation))}\r")
    for heater in drawn.radiators { keys.add("r\t{keys_for_values(:rating(heater.rating))}") }
    keys.add(escape)
  }

  for wall in sketch.surfaces {
    keys.add("{keys_to_open(sketch, wall.room)}{keys_for_wall(sketch, wall)}{escape}")
  }

  keys
}

// Of two values, a form leaves out one that's the part's own.
pub fn as_accepted(upgrade: Upgrade, owner: Room, part: parts.Part) -> Upgrade {
  air = owner.ventilation
  change: Change = match (part, upgrade.change) {
    (:window(_, own), :opening(both)) if both.area == own.area => :u_value(both.u_value)
    (:window(_, own), :opening(both)) if both.u_value == own.u_value => :area(both.area)
    (:radiator(own), :rating(both)) if both.exponent == own.rating.exponent => :watts(both.watts)
    (:radiator(own), :rating(both)) if both.watts == own.rating.watts => :exponent(both.exponent)
    (_, :ventilation(both)) if both.recovery == air.recovery => :air_changes(both.air_changes)
    (_, :ventilation(both)) if both.air_changes == air.air_changes => :recovery(both.recovery)
    else => upgrade.change
  }

  Upgrade { part: upgrade.part, change, is_ticked: true }
}

pub fn changes_nothing(ticked: Upgrade, home: House) -> Bool {
  var trial = Plan.new(home)
  trial.put_upgrade(0, ticked)
  trial.tried() == home
}
