// Which room, part and upgrade are selected. Each is kept as a position in its table, so it has to
// move when a change or an undo adds or removes something above it.
part of app

pub fn App.room(self) -> Room { @plan.home.rooms[@selected_room] }

pub fn App.part(self) -> Part { parts_of(@plan.home, @room())[@selected_part] }

pub fn App.open_room(edit self) { (@page, @selected_part) = (:room, 0) }

// Moves on to another room's page, going round at the ends.
pub fn App.step_room(edit self, step: Int) {
  @selected_room = (@selected_room + step).floor_mod(@plan.home.rooms.size)
  @open_room()
}

// Selects what a form has just added or edited.
fn App.select(edit self, subject: Subject) {
  match subject {
    :conditions => {}
    :upgrade(at, _) => @selected_upgrade = at
    :room(id) => @selected_room = room_position(@plan.home, id) else panic("it was just put there")
    :surface(id, _) | :window(id, _) | :radiator(id, _) =>
      @selected_part = part_position(@plan.home, @room(), id) else panic("it was just put there")
  }
}

// Keeps the same room and part selected in the house that's about to replace the plan's. One that's
// gone leaves its position to the next. If that's the room, the rooms page shows.
fn App.carry_selection_to(edit self, next: House) {
  // An empty house had no room to lose.
  if @plan.home.rooms.is_empty() and not next.rooms.is_empty() { return }

  if @plan.home.rooms.get(@selected_room) is some(room)
      and room_position(next, room.id) is some(at) {
    @selected_room = at
    part = parts_of(@plan.home, room).get(@selected_part) else return
    @selected_part = part_position(next, next.rooms[at], part.id(room)) else return
  } else {
    @selected_room = min(@selected_room, max(next.rooms.size - 1, 0))
    @page = :rooms
  }
}

// Keeps the same upgrade selected on its page, if the undo that's about to happen puts others back.
fn App.carry_selected_upgrade_back_to(edit self, earlier: [Upgrade]) {
  has_selected_upgrade = @page is :upgrades and @selected_upgrade < @plan.upgrades.size
  is_undoing_deletion = earlier.size > @plan.upgrades.size
  if has_selected_upgrade and is_undoing_deletion {
    @selected_upgrade = position_before_deletion(@plan.upgrades, @selected_upgrade, earlier)
  }
}

fn room_position(home: House, id: Id) -> Size? { home.rooms.find_where(room => room.id == id) }

fn part_position(home: House, room: Room, id: Id) -> Size? {
  parts_of(home, room).find_where(part => part.id(room) == id)
}

// Upgrades have no ids, but a deletion leaves the others as they were, and in their order.
fn position_before_deletion(kept: [Upgrade], at: Size, before: [Upgrade]) -> Size {
  var passed = 0
  for upgrade in kept[..at + 1] {
    deleted = before[passed..].find(upgrade) else panic("a deletion adds no upgrade")
    passed += deleted + 1
  }

  passed - 1
}
