// A house as its owner describes it.
part proofs/house

import json { Json }
import unicode
import ./loss
import ./settling { settle }
import ./units {
  AirChanges, AirTemperature, Area, Exponent, Percent, RatedWatts, UValue, Volume, WaterDrop,
  WaterTemperature,
}

// Identifies a room or another part of the house, whatever it's renamed to.
pub type Id = distinct Int

// `drop` is how much cooler the water is when it comes back.
pub data Pump {
  coolest: WaterTemperature = 20,
  hottest: WaterTemperature = 55,
  drop: WaterDrop = 5,
} where coolest <= hottest, "the pump's coolest water is above its hottest"

// The cold day that the house has to cope with, and the pump that has to heat it.
pub data Conditions {
  outside: AirTemperature = -10,
  ground: AirTemperature = 9,
  neighbors: AirTemperature = 15,
  pump: Pump = Pump {},
}

pub data Ventilation { air_changes: AirChanges, recovery: Percent = 0 }

// As on a data sheet: the output with water from 75 to 65 °C in a room at 20 °C, and the exponent
// of the curve that gives it at other temperatures.
pub data Rating { watts: RatedWatts, exponent: Exponent = usual_exponent }

pub const usual_exponent: Exponent = 1.3

pub data Radiator { id: Id, name: Text, rating: Rating }

pub data Room {
  id: Id,
  name: Text,
  temperature: AirTemperature?,  // This is none if the room is unheated.
  volume: Volume,
  ventilation: Ventilation,
  radiators: List<Radiator> = [],
}

pub Room is Json { writes_null = true }

pub fn Room.is_heated(self) -> Bool { @temperature is not none }

// An unheated space, such as a crawl space, isn't a room, and stays at the temperature that was
// entered for it. An unheated room finds its own temperature, and is a `room` like any other.
pub type Beyond = outside | ground | neighbors | unheated_space(AirTemperature) | room(Id)

// Saved files have always had this name for it.
pub Beyond is Json { unheated_space as "unheated" }

// A window or a door.
pub data Window { id: Id, name: Text, area: Area, u_value: UValue }

// A wall, a floor or a roof. One that's between two rooms is stored once, under either of them.
pub data Surface {
  id: Id,
  name: Text,
  room: Id,
  beyond: Beyond,
  area: Area,  // This includes the windows.
  u_value: UValue,
  windows: List<Window> = [],
}

// Returns what's on the other side, or none if the surface doesn't touch this room.
pub fn Surface.seen_from(self, room: Id) -> Beyond? {
  if @room == room { @beyond } else if @beyond == :room(room) { :room(@room) } else { none }
}

// Returns the area that the windows leave, in hundredths of a square meter.
pub fn Surface.solid_area(self) -> Int { @area.units - @windows.sum(window => window.area.units) }

pub table Problem | message: Str {
  too_much_window | "The windows would be larger than their wall."
  no_such_room    | "A surface belongs to a room that isn't there."
  faces_itself    | "A surface has the same room on both sides."
  same_id         | "Two things have the same id."
  no_name         | "A room has no name."
  same_name       | "Another room has that name."
}

pub type House {
  pub conditions: Conditions,
  pub readonly rooms: List<Room>,
  pub readonly surfaces: List<Surface>,
}
  // No two rooms, radiators, surfaces or windows have the same id.
  claim every id: Id { id_count(@rooms, @surfaces, id) <= 1 }
  // This follows from the claim above, but the proofs in loss, settling and upgrading need it in
  // this form, to know that the room they find by an id is the only one that has it.
  claim has_unique_ids(@rooms)
  // Every room has a name of its own, so the answer always says which room it means.
  claim every room in @rooms { not is_blank(room.name) }
  claim every room in @rooms { is_name_free(@rooms, room.id, room.name) }
  claim every surface in @surfaces { is_placed(surface, @rooms) }
  // No wall has more window than wall.
  claim every surface in @surfaces { windows_fit(surface) }

pub spec fn id_count(rooms: [Room], surfaces: [Surface], id: Id) -> Int {
  rooms.sum(room => room.id_count(id)) + surfaces.sum(surface => surface.id_count(id))
}

pub spec fn Room.id_count(self, id: Id) -> Int {
  claim result >= 0

  (if @id == id { 1 } else { 0 }) + @radiators.count(radiator => radiator.id == id)
}

pub spec fn Surface.id_count(self, id: Id) -> Int {
  claim result >= 0

  (if @id == id { 1 } else { 0 }) + @windows.count(window => window.id == id)
}

spec fn has_unique_ids(rooms: [Room]) -> Bool {
  every i in 0..rooms.size {
    every j in 0..rooms.size { i == j or rooms[i].id != rooms[j].id }
  }
}

spec fn is_blank(name: Str) -> Bool { unicode.trim(name).is_empty() }

spec fn is_name_free(rooms: [Room], id: Id, name: Str) -> Bool {
  every other in rooms { other.id == id or names_differ(other.name, name) }
}

// With plain calls here, every proof about a house would assume that `name_key` returns.
spec fn names_differ(first: Str, second: Str) -> Bool {
  if unicode.name_key(first) returns key {
    if unicode.name_key(second) returns other_key { key != other_key }
  }
}

pub spec fn has_room(rooms: [Room], id: Id) -> Bool {
  any room in rooms { room.id == id }
}

pub spec fn has_radiator(rooms: [Room], id: Id) -> Bool {
  any room in rooms {
    any radiator in room.radiators { radiator.id == id }
  }
}

pub spec fn has_surface_or_window(surfaces: [Surface], id: Id) -> Bool {
  any surface in surfaces {
    surface.id == id or any window in surface.windows { window.id == id }
  }
}

pub spec fn has_window(surfaces: [Surface], id: Id) -> Bool {
  any surface in surfaces {
    any window in surface.windows { window.id == id }
  }
}

// The surface is in one of these rooms, and any room beyond it is another of them.
pub spec fn is_placed(surface: Surface, rooms: [Room]) -> Bool {
  has_room(rooms, surface.room)
    and if surface.beyond is :room(other) { other != surface.room and has_room(rooms, other) }
}

pub spec fn windows_fit(surface: Surface) -> Bool {
  surface.windows.sum(window => window.area.units) <= surface.area.units
}

// Replaces the window that has this id, or adds it if there's none.
pub fn Surface.put_window(edit self, take window: Window) {
  if @windows.find_where(other => other.id == window.id) is some(at) {
    @windows[at] = window
  } else {
    @windows.push(window)
  }
}

// Replaces the radiator that has this id, or adds it if there's none.
pub fn Room.put_radiator(edit self, take radiator: Radiator) {
  if @radiators.find_where(other => other.id == radiator.id) is some(at) {
    @radiators[at] = radiator
  } else {
    @radiators.push(radiator)
  }
}

pub fn House.new() -> House { House { conditions: Conditions {}, rooms: [], surfaces: [] } }

pub fn House.room(self, id: Id) -> read Room {
  @rooms.first_where(room => room.id == id) else panic("that id is one of this house's rooms")
}

pub fn House.is_all_heated(self) -> Bool { @rooms.all(room => room.is_heated()) }

pub fn House.is_all_unheated(self) -> Bool { @rooms.all(room => not room.is_heated()) }

pub fn House.surface(self, id: Id) -> read Surface {
  @surfaces.first_where(surface => surface.id == id)
    else panic("that id is one of this house's surfaces")
}

// Returns the id of every room, radiator, surface and window.
pub fn ids_of(rooms: [Room], surfaces: [Surface]) -> List<Id> {
  claim every id: Id { result.count_of(id) == id_count(rooms, surfaces, id) }

  var ids = List<Id>()
  for room in rooms {
    ids.push(room.id)
    for radiator in room.radiators { ids.push(radiator.id) }
  }

  for surface in surfaces {
    ids.push(surface.id)
    for window in surface.windows { ids.push(window.id) }
  }

  ids
}

fn Room.ids(self) -> List<Id> {
  claim every id: Id { result.count_of(id) == @id_count(id) }

  ids_of([self], [])
}

fn Surface.ids(self) -> List<Id> {
  claim every id: Id { result.count_of(id) == @id_count(id) }

  ids_of([], [self])
}

pub fn House.ids(self) -> List<Id> { ids_of(@rooms, @surfaces) }

pub fn House.unused_id(self) -> Id {
  claim id_count(@rooms, @surfaces, result) == 0

  used = Set.of(@ids())
  var id: Id = 1
  while used.has(id) { id += 1 }
  id
}

// Returns the temperature that was entered, so none for an unheated room.
pub fn House.temperature_of(self, beyond: Beyond) -> AirTemperature? {
  match beyond {
    :outside => @conditions.outside
    :ground => @conditions.ground
    :neighbors => @conditions.neighbors
    :unheated_space(temperature) => temperature
    :room(id) => @room(id).temperature
  }
}

// Returns the id of another room that has this name, apart from case and how accents were typed.
pub fn House.namesake(self, id: Id, name: Str) -> Id? {
  claim (result is none) == is_name_free(@rooms, id, name)

  key = unicode.name_key(name)
  for other in @rooms {
    if other.id != id and unicode.name_key(other.name) == key { return other.id }
  }

  none
}

// Replaces the room that has this id, or adds it if there's none.
pub fn House.put_room(edit self, take room: Room) {
  claim succeeds
    == (not is_blank(room.name)
      and is_name_free(old @rooms, room.id, room.name)
      and every id: Id { id_count(with_room(old @rooms, room), @surfaces, id) <= 1 })

  claim if succeeds { @rooms == with_room(old @rooms, room) } else { self == old self }

  if unicode.trim(room.name).is_empty() { fail Problem.no_name }
  if @namesake(room.id, room.name) is not none { fail Problem.same_name }

  at = @rooms.find_where(other => other.id == room.id)
  freed: List<Id> = if at is some(replaced) { @rooms[replaced].ids() } else { [] }
  if not @keeps_ids_unique(freed, room.ids()) { fail Problem.same_id }
  if at is some(replaced) { @rooms[replaced] = room } else { @rooms.push(room) }
}

spec fn with_room(rooms: [Room], room: Room) -> [Room] {
  if rooms.find_where(other => other.id == room.id) is some(at) {
    rooms.with_item_at(at, room)
  } else {
    rooms + [room]
  }
}

// Replaces the surface that has this id, or adds it if there's none.
pub fn House.put_surface(edit self, take surface: Surface) {
  claim succeeds
    == (is_placed(surface, @rooms) and windows_fit(surface) and every id: Id {
      id_count(@rooms, with_surface(old @surfaces, surface), id) <= 1
    })

  claim if succeeds { @surfaces.has(surface) } else { self == old self }
  claim if succeeds { @surfaces == with_surface(old @surfaces, surface) }

  if not @rooms.any(room => room.id == surface.room) { fail Problem.no_such_room }
  if surface.beyond is :room(other) {
    if other == surface.room { fail Problem.faces_itself }
    if not @rooms.any(room => room.id == other) { fail Problem.no_such_room }
  }

  if surface.solid_area() < 0 { fail Problem.too_much_window }

  at = @surfaces.find_where(other => other.id == surface.id)
  freed: List<Id> = if at is some(replaced) { @surfaces[replaced].ids() } else { [] }
  if not @keeps_ids_unique(freed, surface.ids()) { fail Problem.same_id }
  if at is some(replaced) { @surfaces[replaced] = surface } else { @surfaces.push(surface) }
}

spec fn with_surface(surfaces: [Surface], surface: Surface) -> [Surface] {
  if surfaces.find_where(other => other.id == surface.id) is some(at) {
    surfaces.with_item_at(at, surface)
  } else {
    surfaces + [surface]
  }
}

// `freed` are the ids of what's being replaced, and `added` those of what takes its place.
fn House.keeps_ids_unique(self, freed: [Id], added: [Id]) -> Bool {
  proved require every id: Id { freed.count_of(id) <= id_count(@rooms, @surfaces, id) }
  claim result == every id: Id {
    id_count(@rooms, @surfaces, id) - freed.count_of(id) + added.count_of(id) <= 1
  }

  used = @ids()
  added.all(id => times_in(used, id) - times_in(freed, id) + times_in(added, id) <= 1)
}

fn times_in(ids: [Id], id: Id) -> Int {
  claim result == ids.count_of(id)

  ids.count(other => other == id)
}

// Changes the surface or the window that has this id.
pub fn House.set_u_value(edit self, id: Id, u_value: UValue) {
  claim @rooms == old @rooms
    and @conditions == old @conditions
    and @surfaces.size == old @surfaces.size
  claim every at, was in old @surfaces { @surfaces[at].is_with_u_value(was, id, u_value) }

  for edit surface in @surfaces { surface.set_u_value(id, u_value) }
}

spec fn Surface.is_with_u_value(self, before: Surface, id: Id, u_value: UValue) -> Bool {
  self == Surface {
    ..before,
    u_value: if @id == id { u_value } else { before.u_value },
    windows: @windows,
  }
    and @windows.size == before.windows.size
    and every at, was in before.windows {
      @windows[at] == if was.id == id { Window { ..was, u_value } } else { was }
    }
}

fn Surface.set_u_value(edit self, id: Id, u_value: UValue) {
  claim @is_with_u_value(old self, id, u_value)
  claim every other: Id { @id_count(other) == (old self).id_count(other) }
  claim windows_fit(self) == windows_fit(old self)

  if @id == id { @u_value = u_value }
  for edit window in @windows {
    if window.id == id { window.u_value = u_value }
  }
}

// The wall's whole size stays.
pub fn House.set_window_values(edit self, id: Id, area: Area, u_value: UValue) {
  proved require every surface in @surfaces { surface.has_space_for(id, area) }

  claim @rooms == old @rooms
    and @conditions == old @conditions
    and @surfaces.size == old @surfaces.size
  claim every at, was in old @surfaces {
    @surfaces[at].is_with_window_values(was, id, area, u_value)
  }

  for edit surface in @surfaces { surface.set_window_values(id, area, u_value) }
}

pub spec fn Surface.has_space_for(self, id: Id, area: Area) -> Bool {
  @windows.sum(window => if window.id == id { area.units } else { window.area.units })
    <= @area.units
}

spec fn Surface.is_with_window_values(
  self,
  before: Surface,
  id: Id,
  area: Area,
  u_value: UValue,
) -> Bool {
  self == Surface { ..before, windows: @windows }
    and @windows.size == before.windows.size
    and every at, was in before.windows {
      @windows[at] == if was.id == id { Window { ..was, area, u_value } } else { was }
    }
}

fn Surface.set_window_values(edit self, id: Id, area: Area, u_value: UValue) {
  claim @is_with_window_values(old self, id, area, u_value)
  claim every other: Id { @id_count(other) == (old self).id_count(other) }
  claim windows_fit(self) == (old self).has_space_for(id, area)

  for edit window in @windows {
    if window.id == id { (window.area, window.u_value) = (area, u_value) }
  }
}

pub fn House.set_rating(edit self, id: Id, rating: Rating) {
  claim @surfaces == old @surfaces
    and @conditions == old @conditions
    and @rooms.size == old @rooms.size
  claim every at, was in old @rooms { @rooms[at].is_with_rating(was, id, rating) }

  for edit room in @rooms { room.set_rating(id, rating) }
}

spec fn Room.is_with_rating(self, before: Room, id: Id, rating: Rating) -> Bool {
  self == Room { ..before, radiators: @radiators }
    and @radiators.size == before.radiators.size
    and every at, was in before.radiators {
      @radiators[at] == if was.id == id { Radiator { ..was, rating } } else { was }
    }
}

fn Room.set_rating(edit self, id: Id, rating: Rating) {
  claim @is_with_rating(old self, id, rating)
  claim every other: Id { @id_count(other) == (old self).id_count(other) }

  for edit radiator in @radiators {
    if radiator.id == id { radiator.rating = rating }
  }
}

pub fn House.set_ventilation(edit self, id: Id, ventilation: Ventilation) {
  for edit room in @rooms {
    if room.id == id { room.ventilation = ventilation }
  }
}

// A wall that the room shared stays with the other room, and then faces an unheated space that's as
// warm as this room was. So the other room doesn't lose a wall, and its heat loss stays the same,
// but for an unheated room's temperature being rounded. If nothing settled that, its walls go too.
pub fn House.remove_room(edit self, id: Id) {
  claim @rooms == (old @rooms).filter(room => room.id != id) and @conditions == old @conditions
  claim if (old self).room(id) returns gone
      and gone.is_heated()
      and settle(old self) returns was
      and settle(self) returns now {
    now == was and every room in @rooms {
      loss.exact_room_loss(self, now, room) == loss.exact_room_loss(old self, was, room)
    }
  }

  claim if (old self).room(id) returns gone and settle(old self) returns was {
    @surfaces == loss.all_remains(old @surfaces, id, was.rounded(gone))
  }

  spec before = self
  settled = settle(self)
  vacated = settled.rounded(@room(id))
  rooms = @rooms.filter(room => room.id != id)
  var surfaces = List<Surface>()
  for at, surface in @surfaces {
    invariant surfaces == loss.all_remains(@surfaces[..at], id, vacated)
    invariant every part: Id {
      surfaces.sum(kept => kept.id_count(part)) <= @surfaces[..at].sum(done => done.id_count(part))
    }

    match surface.seen_from(id) {
      none => surfaces.push(surface)
      some(:room(other)) => if vacated is some(temperature) {
        surfaces.push(Surface { ..surface, room: other, beyond: :unheated_space(temperature) })
      }
      some(_) => {}
    }
  }

  (@rooms, @surfaces) = (rooms, surfaces)
  prove @surfaces == loss.all_remains(before.surfaces, id, vacated)
  proof if before.room(id).is_heated() {
    prove loss.is_vacated(before, self, id, vacated)
    settling.removal_keeps_temperatures(before, self, id, vacated)
    loss.removal_keeps_losses(before, self, settled, id, vacated)
  }
}

pub fn House.remove_surface(edit self, id: Id) {
  claim @rooms == old @rooms and @surfaces == (old @surfaces).filter(surface => surface.id != id)

  @surfaces.retain(surface => surface.id != id)
}

// The window's area goes back to its wall.
pub fn House.remove_window(edit self, surface_id: Id, id: Id) {
  var surface = copy @surface(surface_id)
  surface.windows.retain(window => window.id != id)
  @put_surface(surface) catch _ { panic("the windows that are left still fit") }
}

pub fn House.remove_radiator(edit self, room_id: Id, id: Id) {
  var room = copy @room(room_id)
  room.radiators.retain(radiator => radiator.id != id)
  @put_room(room) catch _ { panic("the radiators that are left keep their ids") }
}
