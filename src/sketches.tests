// Drawn houses with every kind of part and upgrade, for the tests of other modules.
import random { Rng }
import unicode
import ./fixtures { house_of }
import ./house {
  Beyond, Conditions, Id, Pump, Radiator, Rating, Room, Surface, Ventilation, Window,
}
import ./plan { Plan }
import ./units { Celsius, CubicMeters, PerHour, Power, SquareMeters, Transmittance, UValue }
import ./upgrading { Change, Opening, Upgrade }

// A plan as plain lists, which keep no rules until they're tidied.
pub data Sketch {
  conditions: Conditions,
  rooms: List<Room>,
  surfaces: List<Surface>,
  upgrades: List<Upgrade>,
}

pub fn Sketch.plan(self) -> Plan {
  var home = house_of(@rooms, @surfaces)
  home.conditions = @conditions
  var made = Plan.new(home)
  for at, upgrade in @upgrades { made.put_upgrade(at, upgrade) }
  made
}

// Gives everything an id of its own and a name that its form allows, points each wall and upgrade
// at something that's there, and makes each wall large enough for its windows. A tried size is cut
// down to its window's share of the wall, since a plan refuses one that doesn't fit.
pub fn Sketch.tidied(take self) -> Sketch {
  if @rooms.is_empty() { @surfaces.clear() }
  var next = Id(1), room_ids = List<Id>(), radiator_ids = List<Id>(), u_value_ids = List<Id>()
  for edit room in @rooms {
    room.id = new_id(edit next, edit room_ids)
    room.name = "{valid_name(room.name)} {room_ids.size}"
    for edit radiator in room.radiators {
      radiator.id = new_id(edit next, edit radiator_ids)
      radiator.name = valid_name(radiator.name)
    }
  }

  for edit surface in @surfaces {
    surface.id = new_id(edit next, edit u_value_ids)
    surface.name = valid_name(surface.name)
    surface.room = pick(room_ids, surface.room) else panic("there's a room")
    if surface.beyond is :room(drawn) {
      others = room_ids.filter(id => id != surface.room)
      surface.beyond = if pick(others, drawn) is some(id) { :room(id) } else { :outside }
    }

    while glass_units(surface) > 100_000 { _ = surface.windows.pop() }
    surface.area = SquareMeters.units(max(surface.area.units, glass_units(surface)))
    for edit window in surface.windows {
      window.id = new_id(edit next, edit u_value_ids)
      window.name = valid_name(window.name)
    }
  }

  window_ids = @surfaces.flat_map(surface => surface.windows.map(window => window.id))
  @upgrades = @upgrades.filter_map(upgrade => {
    found = match upgrade.change {
      :u_value(_) => pick(u_value_ids, upgrade.part)
      :area(_) | :opening(_) => pick(window_ids, upgrade.part)
      :watts(_) | :exponent(_) | :rating(_) => pick(radiator_ids, upgrade.part)
      :air_changes(_) | :recovery(_) | :ventilation(_) => pick(room_ids, upgrade.part)
    }

    found.map(part => cut_to_fit(Upgrade { ..upgrade, part }, @surfaces))
  })

  self
}

fn cut_to_fit(upgrade: Upgrade, surfaces: [Surface]) -> Upgrade {
  if not upgrade.change.has_area() { return upgrade }
  for surface in surfaces {
    window = surface.windows.first_where(other => other.id == upgrade.part) else continue
    drawn = upgrade.change.area_from(window.area)
    share = (surface.area.units - glass_units(surface)) / surface.windows.size
    area = SquareMeters.units(min(drawn.units, window.area.units + share))
    :opening(opening) = upgrade.change else return Upgrade { ..upgrade, change: :area(area) }
    return Upgrade { ..upgrade, change: :opening(Opening { ..opening, area }) }
  }

  panic("that upgrade is of a window")
}

pub fn valid_name(drawn: Str) -> Text {
  name = unicode.trim(drawn).replace("\r", "").replace("\n", "")
  if name.is_empty() { "Unnamed" } else { name }
}

fn new_id(edit next: Id, edit ids: List<Id>) -> Id {
  ids.push(next)
  next += 1
  next - 1
}

fn pick(ids: [Id], drawn: Id) -> Id? {
  if ids.is_empty() { none } else { ids[Int(drawn).floor_mod(ids.size)] }
}

fn glass_units(surface: Surface) -> Int { surface.windows.sum(window => window.area.units) }

// Generated values favor the ends of their ranges, where the answer is mostly none or the pump's
// coolest. These are like a real house's, so that the answer depends on all of them.
pub fn lifelike(seed: u32, max_rooms: Size = 4) -> Sketch {
  var rng = random.new(seed)
  conditions = Conditions {
    outside: Celsius.units(-200 + rng.below(250)),
    ground: Celsius.units(rng.below(130)),
    neighbors: Celsius.units(100 + rng.below(130)),
    pump: Pump {
      coolest: 15 + rng.below(31),
      hottest: 45 + rng.below(36),
      drop: 1 + rng.below(12),
    },
  }

  rooms = List.filled_by(1 + rng.below(max_rooms), _ => draw_room(edit rng))
  surfaces = List.filled_by(rng.below(3 * rooms.size + 1), _ => draw_surface(edit rng))
  var upgrades = List.filled_by(rng.below(6), _ => draw_upgrade(edit rng))
  for _ in 0..rng.below(4) {
    at = rng.below(upgrades.size + 1)
    upgrades.insert(at, draw_resizing(edit rng))
  }

  Sketch { conditions, rooms, surfaces, upgrades }.tidied()
}

// A lifelike house with more rooms, of which the first and about half the others are unheated. Many
// of those have no ventilation loss, so that nothing settles some of them.
pub fn partly_unheated(seed: u32) -> Sketch {
  var sketch = lifelike(seed, max_rooms: 6), rng = random.new(~seed)
  for at, edit room in sketch.rooms {
    if at > 0 and rng.below(2) == 0 { continue }
    room.temperature = none
    match rng.below(4) {
      0 => room.ventilation.air_changes = 0
      1 => room.ventilation.recovery = 100
      else => {}
    }
  }

  sketch
}

fn draw_room(edit rng: Rng) -> Room {
  radiator_count = if rng.below(12) == 0 { 0 } else { 1 + rng.below(3) }
  Room {
    id: 0,
    name: "Room",
    temperature: Celsius.units(120 + rng.below(120)),
    volume: CubicMeters.units(50 + rng.below(800)),
    ventilation: draw_ventilation(edit rng),
    radiators: List.filled_by(radiator_count, _ => Radiator {
      id: 0,
      name: "Radiator",
      rating: draw_rating(edit rng),
    }),
  }
}

fn draw_surface(edit rng: Rng) -> Surface {
  beyond: Beyond = match rng.below(6) {
    0 => :outside
    1 => :ground
    2 => :neighbors
    3 => :unheated_space(Celsius.units(-50 + rng.below(200)))
    else => :room(Id(rng.below(100)))
  }

  Surface {
    id: 0,
    name: "Wall",
    room: Id(rng.below(100)),
    beyond,
    area: SquareMeters.units(100 + rng.below(1500)),
    u_value: draw_u_value(edit rng),
    windows: List.filled_by(rng.below(4), _ => draw_window(edit rng)),
  }
}

fn draw_window(edit rng: Rng) -> Window {
  area = SquareMeters.units(20 + rng.below(300))
  Window { id: 0, name: "Window", area, u_value: draw_u_value(edit rng) }
}

fn draw_upgrade(edit rng: Rng) -> Upgrade {
  change: Change = match rng.below(9) {
    0..=2 => :u_value(draw_u_value(edit rng))
    3 => :watts(draw_rating(edit rng).watts)
    4 => :exponent(draw_rating(edit rng).exponent)
    5 => :rating(draw_rating(edit rng))
    6 => :air_changes(draw_ventilation(edit rng).air_changes)
    7 => :recovery(draw_ventilation(edit rng).recovery)
    else => :ventilation(draw_ventilation(edit rng))
  }

  Upgrade { part: Id(rng.below(1000)), change, is_ticked: rng.below(4) > 0 }
}

fn draw_resizing(edit rng: Rng) -> Upgrade {
  area = SquareMeters.units(20 + rng.below(600))
  opening = Opening { u_value: draw_u_value(edit rng), area }
  change: Change = if rng.below(2) == 0 { :area(area) } else { :opening(opening) }
  Upgrade { part: Id(rng.below(1000)), change, is_ticked: rng.below(4) > 0 }
}

fn draw_u_value(edit rng: Rng) -> UValue { Transmittance.units(100 + rng.below(2900)) }

fn draw_rating(edit rng: Rng) -> Rating {
  Rating { watts: 300 + rng.below(3500), exponent: Power.units(100 + rng.below(60)) }
}

fn draw_ventilation(edit rng: Rng) -> Ventilation {
  Ventilation {
    air_changes: PerHour.units(rng.below(200)),
    recovery: rng.below(2) * rng.below(101),
  }
}
