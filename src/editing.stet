// The form for each thing in a house, and what filling it in does to the house.
import ./fitting { Misfit }
import ./form { Choice, Entry, Field, Form, Refusal }
import ./house {
  Beyond, Conditions, House, Id, Pump, Radiator, Rating, Room, Surface, Ventilation, Window,
}
import ./parts { Part }
import ./plan { Plan }
import ./units { UValue, short }
import ./upgrading { Change, Opening, Upgrade, Values, own_values }
import ./words

// What a form is about. Something new already has its id.
pub type Subject =
  | conditions
  | room(Id)
  | surface(id: Id, room: Id)
  | window(id: Id, surface: Id)
  | radiator(id: Id, room: Id)
  | upgrade(at: Size, part: Id)

pub data Editor { subject: Subject, form: Form, refusal: Refusal? = none }

fn entry(field: Field, current: Str = "") -> Entry { Entry { field, current } }

fn editor(subject: Subject, title: Str, entries: [Entry]) -> Editor {
  Editor { subject, form: Form { title, entries } }
}

pub fn edit_conditions(conditions: Conditions) -> Editor {
  editor(:conditions, "The cold day and the pump", [
    entry(:outside, short(conditions.outside)),
    entry(:ground, short(conditions.ground)),
    entry(:neighbors, short(conditions.neighbors)),
    entry(:coolest, "{conditions.pump.coolest}"),
    entry(:hottest, "{conditions.pump.hottest}"),
    entry(:drop, "{conditions.pump.drop}"),
  ])
}

pub fn new_room(id: Id) -> Editor {
  entries = [entry(:title), entry(:temperature, "20"), entry(:volume)]
  editor(:room(id), "New room", entries[..] + ventilation_entries(Ventilation { air_changes: 0.5 }))
}

pub fn edit_room(room: Room) -> Editor {
  entries = [
    entry(:title, room.name),
    entry(:temperature, room.temperature.map(kept_at => short(kept_at)) else form.unheated_word),
    entry(:volume, short(room.volume)),
  ]
  editor(:room(room.id), "Edit the room", entries[..] + ventilation_entries(room.ventilation))
}

fn ventilation_entries(ventilation: Ventilation) -> List<Entry> {
  [entry(:air_changes, short(ventilation.air_changes)), entry(:recovery, "{ventilation.recovery}")]
}

pub fn new_surface(home: House, room: Room, id: Id) -> Editor {
  Editor { subject: :surface(id, room.id), form: surface_form(home, room, none) }
}

pub fn new_window(surface: Surface, id: Id) -> Editor {
  editor(:window(id, surface.id), "New window or door in {surface.name}", window_entries(none))
}

pub fn new_radiator(room: Room, id: Id) -> Editor {
  editor(:radiator(id, room.id), "New radiator", radiator_entries(none))
}

pub fn edit_part(home: House, room: Room, part: Part) -> Editor {
  match part {
    :surface(surface) => Editor {
      subject: :surface(surface.id, room.id),
      form: surface_form(home, room, surface),
    }
    :window(surface, window) =>
      editor(:window(window.id, surface.id), "Edit the window or door", window_entries(window))
    :ventilation => edit_room(room)
    :radiator(radiator) =>
      editor(:radiator(radiator.id, room.id), "Edit the radiator", radiator_entries(radiator))
  }
}

// This and the three below are given none for a new part, whose numbers start blank.
fn surface_form(home: House, room: Room, surface: Surface?) -> Form {
  beyond: Beyond = surface.map(stored => parts.far_side(stored, room)) else :outside
  space_at: units.AirTemperature = if beyond is :unheated_space(temperature) {
    temperature
  } else {
    5
  }

  var places: List<Beyond> = [:outside, :ground, :neighbors, :unheated_space(space_at)]
  for other in home.rooms {
    if other.id != room.id { places.push(:room(other.id)) }
  }

  Form {
    title: if surface is none { "New wall, floor or roof" } else { "Edit the surface" },
    entries: [
      entry(:title, surface?.name else "Wall"),
      entry(:beyond),
      entry(:space_at, short(space_at)),
      entry(:wall_area, short_or_blank(surface?.area)),
      entry(:wall_u, short_or_blank(surface?.u_value)),
    ],
    choices: places.map(place => Choice { beyond: place, name: words.beyond_name(home, place) }),
    chosen: places.find(beyond) else panic("every place is listed"),
  }
}

fn window_entries(window: Window?) -> List<Entry> {
  [
    entry(:title, window?.name else "Window"),
    entry(:window_area, short_or_blank(window?.area)),
    entry(:window_u, short_or_blank(window?.u_value)),
  ]
}

fn radiator_entries(radiator: Radiator?) -> List<Entry> {
  entries = [entry(:title, radiator?.name else "Radiator")]
  entries[..] + rating_entries(radiator?.rating)
}

fn rating_entries(rating: Rating?) -> List<Entry> {
  [
    entry(:watts, rating.map(rated => "{rated.watts}") else ""),
    entry(:exponent, short(rating?.exponent else house.usual_exponent)),
  ]
}

fn short_or_blank<D: Decimal>(value: D?) -> Text { short(value else return "") }

pub fn new_upgrade(current: Plan, room: Room, part: Part) -> Editor {
  upgrade_editor(current.upgrades.size, room, part, own_values(room, part))
}

pub fn edit_upgrade(current: Plan, at: Size) -> Editor {
  upgrade = current.upgrades[at]
  (room, part) = upgrade.target(current.home)
  upgrade_editor(at, room, part, own_values(room, part).changed_by(upgrade.change))
}

fn upgrade_editor(at: Size, room: Room, part: Part, shown: Values) -> Editor {
  entries: List<Entry> = match shown {
    :surface(u_value) => [entry(:wall_u, short(u_value))]
    :window(opening) => [
      entry(:window_u, short(opening.u_value)),
      entry(:window_area, short(opening.area)),
    ]
    :radiator(rating) => rating_entries(rating)
    :ventilation(ventilation) => ventilation_entries(ventilation)
  }

  editor(:upgrade(at, part.id(room)), "Try an upgrade of {part.name()}", entries)
}

// Returns the plan as it would be with this form accepted. Fields are read from the top down, so a
// refusal is for the first one that needs attention.
pub fn Editor.applied_to(self, take current: Plan) -> Plan {
  // An upgrade's form leaves the house alone, and gives a ticked upgrade of the form's own part.
  claim if succeeds and @subject is :upgrade(at, part) {
    result.home == (old current).home
      and result.upgrades.get(at) is some(upgrade)
      and upgrade.part == part
      and upgrade.is_ticked
  }

  // It holds no value that's the part's own, so it can't cancel a later correction of one.
  claim if succeeds and @subject is :upgrade(at, _) {
    result.upgrades.get(at) is some(upgrade) and has_only_new_values(upgrade, (old current).home)
  }

  claim if succeeds and @subject is not :conditions {
    result.home.conditions == (old current).home.conditions
  }

  var home = current.home
  match @subject {
    :conditions => home.conditions = read_conditions(@form)
    :room(id) => put_room(edit home, read_room(@form, home, id))
    :surface(id, room) => put_surface(edit home, read_surface(@form, home, id, room), :wall_area)
    :window(id, surface) => put_window(edit home, surface, read_window(@form, id))
    :radiator(id, room) => put_radiator(edit home, room, read_radiator(@form, id))
    :upgrade(at, part) => return @upgraded(current, at, part)
  }

  current.set_home(home) catch misfit { fail @refusal_for(misfit) }
  current
}

fn Editor.upgraded(self, take current: Plan, at: Size, part: Id) -> Plan {
  upgrade = Upgrade { part, change: read_change(@form, current, part) }
  current.put_upgrade(at, upgrade) catch misfit { fail @refusal_for(misfit) }
  current
}

spec fn has_only_new_values(upgrade: Upgrade, home: House) -> Bool {
  (room, part) = parts.locate(home, upgrade.part) else return false
  air = room.ventilation
  match (part, upgrade.change) {
    (:surface(own), :u_value(u_value)) => u_value != own.u_value
    (:window(_, own), :u_value(u_value)) => u_value != own.u_value
    (:window(_, own), :area(area)) => area != own.area
    (:window(_, own), :opening(both)) => both.u_value != own.u_value and both.area != own.area
    (:radiator(own), :watts(watts)) => watts != own.rating.watts
    (:radiator(own), :exponent(exponent)) => exponent != own.rating.exponent
    (:radiator(own), :rating(both)) =>
      both.watts != own.rating.watts and both.exponent != own.rating.exponent
    (:ventilation, :air_changes(air_changes)) => air_changes != air.air_changes
    (:ventilation, :recovery(recovery)) => recovery != air.recovery
    (:ventilation, :ventilation(both)) =>
      both.air_changes != air.air_changes and both.recovery != air.recovery
    else => false
  }
}

// Only the form of a wall, a window or a window's upgrade can leave an upgrade too little space.
fn Editor.refusal_for(self, misfit: Misfit) -> Refusal {
  Refusal {
    field: if @subject is :surface(_, _) { :wall_area } else { :window_area },
    message: words.misfit_text(misfit),
  }
}

fn read_change(filled: Form, current: Plan, id: Id) -> Change {
  claim if succeeds {
    upgrading.is_for_a_part(Upgrade { part: id, change: result }, current.home)
  }

  (room, part) = parts.locate(current.home, id) else panic("a form is about a part of the house")
  change = match own_values(room, part) {
    :surface(own) => read_surface_change(filled, own)
    :window(own) => read_window_change(filled, own)
    :radiator(own) => read_rating_change(filled, own)
    :ventilation(own) => read_ventilation_change(filled, own)
  }

  change else fail Refusal {
    field: filled.entries[0].field,
    message: "That's how it is now. Type a new value.",
  }
}

// These four leave out each value that's the part's own, so that it follows the part. They return
// none if nothing is left.
fn read_surface_change(filled: Form, own: UValue) -> Change? {
  u_value = filled.u_value(:wall_u)
  if u_value == own { none } else { :u_value(u_value) }
}

fn read_window_change(filled: Form, own: Opening) -> Change? {
  u_value = filled.u_value(:window_u)
  area = filled.area(:window_area)
  if u_value == own.u_value and area == own.area { return none }
  if area == own.area { return :u_value(u_value) }
  if u_value == own.u_value { return :area(area) }
  :opening(Opening { u_value, area })
}

fn read_rating_change(filled: Form, own: Rating) -> Change? {
  typed = read_rating(filled)
  if typed == own { return none }
  if typed.exponent == own.exponent { return :watts(typed.watts) }
  if typed.watts == own.watts { return :exponent(typed.exponent) }
  :rating(typed)
}

fn read_ventilation_change(filled: Form, own: Ventilation) -> Change? {
  typed = read_ventilation(filled)
  if typed == own { return none }
  if typed.recovery == own.recovery { return :air_changes(typed.air_changes) }
  if typed.air_changes == own.air_changes { return :recovery(typed.recovery) }
  :ventilation(typed)
}

fn read_conditions(filled: Form) -> Conditions {
  outside = filled.air_temperature(:outside)
  ground = filled.air_temperature(:ground)
  neighbors = filled.air_temperature(:neighbors)
  coolest = filled.water_temperature(:coolest)
  hottest = filled.water_temperature(:hottest)
  if hottest < coolest {
    fail Refusal { field: :hottest, message: "The hottest water can't be below the coolest." }
  }

  Conditions {
    outside,
    ground,
    neighbors,
    pump: Pump { coolest, hottest, drop: filled.water_drop() },
  }
}

fn read_room(filled: Form, home: House, id: Id) -> Room {
  name = filled.name()

  // The house would refuse this too, but only after the fields below had been read.
  if home.namesake(id, name) is not none {
    fail Refusal { field: :title, message: house.Problem.same_name.message }
  }

  Room {
    id,
    name,
    temperature: filled.kept_at(),
    volume: filled.volume(),
    ventilation: read_ventilation(filled),
    radiators: home.rooms.first_where(room => room.id == id)?.radiators else [],
  }
}

fn read_ventilation(filled: Form) -> Ventilation {
  Ventilation { air_changes: filled.air_changes(), recovery: filled.recovery() }
}

fn read_surface(filled: Form, home: House, id: Id, room: Id) -> Surface {
  stored = home.surfaces.first_where(surface => surface.id == id)
  var entered = Surface {
    id,
    name: filled.name(),
    room,
    beyond: filled.beyond(),
    area: filled.area(:wall_area),
    u_value: filled.u_value(:wall_u),
    windows: stored?.windows else [],
  }

  // A wall that's still between the same two rooms stays under the one that it's stored under.
  if stored is some(was) and was.seen_from(room) == some(entered.beyond) {
    (entered.room, entered.beyond) = (was.room, was.beyond)
  }

  entered
}

fn read_window(filled: Form, id: Id) -> Window {
  Window {
    id,
    name: filled.name(),
    area: filled.area(:window_area),
    u_value: filled.u_value(:window_u),
  }
}

fn read_radiator(filled: Form, id: Id) -> Radiator {
  Radiator { id, name: filled.name(), rating: read_rating(filled) }
}

fn read_rating(filled: Form) -> Rating {
  Rating { watts: filled.watts(), exponent: filled.exponent() }
}

fn put_room(edit home: House, take room: Room) {
  home.put_room(room) catch problem { fail Refusal { field: :title, message: problem.message } }
}

fn put_surface(edit home: House, take surface: Surface, blamed: Field) {
  home.put_surface(surface) catch problem {
    fail Refusal { field: blamed, message: problem.message }
  }
}

fn put_window(edit home: House, surface_id: Id, take window: Window) {
  var surface = copy home.surface(surface_id)
  surface.put_window(window)
  put_surface(edit home, surface, :window_area)
}

fn put_radiator(edit home: House, room_id: Id, take radiator: Radiator) {
  var room = copy home.room(room_id)
  room.put_radiator(radiator)
  put_room(edit home, room)
}
