import random { Rng }
import ./editing { filled_in }
import ./sketches

fn App.accept(edit self, take filled: Editor) {
  @editor = filled
  @accept_form()
}

// Adds, deletes or alters a room, a part or an upgrade.
fn App.change_something(edit self, edit rng: Rng) {
  (home, upgrade_count) = (@plan.home, @plan.upgrades.size)
  @selected_room = rng.below(home.rooms.size)
  @selected_part = rng.below(parts_of(home, @room()).size)
  if upgrade_count > 0 { @selected_upgrade = rng.below(upgrade_count) }

  match rng.below(7) {
    0 => @remove_room()
    1 => @remove_part()
    2 if upgrade_count > 0 => @remove_upgrade()
    3 if upgrade_count > 0 => @toggle_upgrade()
    4 => {
      opened = editing.new_room(home.unused_id())
      @accept(filled_in(opened, [(:title, "Attic"), (:volume, "50")]))
    }
    5 if @part() is :surface(_) => {
      var opened = editing.edit_part(home, @room(), @part())
      opened.form.step_choice(-1)
      @accept(opened)
    }
    else => {
      opened = editing.new_upgrade(@plan, @room(), @part())
      @accept(filled_in(opened, [(opened.form.entries[0].field, "4")]))
    }
  }
}

fn App.undone(take self) -> App {
  @undo()
  self
}

test "whatever is undone, whatever was selected stays so if it's still there" (seed: u32) {
  var state = App.new(sketches.lifelike(seed).plan()), rng = random.new(~seed)
  state.change_something(edit rng)

  for room_at in 0..state.plan.home.rooms.size {
    (state.page, state.selected_room) = (:room, room_at)
    room = state.room()
    for part_at, part in parts_of(state.plan.home, room) {
      state.selected_part = part_at
      after = state.undone()
      if not after.plan.home.rooms.any(other => other.id == room.id) {
        expect after.page == :rooms
        continue
      }

      expect after.page == :room and after.room().id == room.id
      if parts_of(after.plan.home, after.room()).any(other => other.id(room) == part.id(room)) {
        expect after.part().id(room) == part.id(room)
      }
    }
  }

  for at, upgrade in copy state.plan.upgrades {
    (state.page, state.selected_upgrade) = (:upgrades, at)
    after = state.undone()
    if at == after.plan.upgrades.size { continue }  // Adding this one was undone.
    selected = after.plan.upgrades[after.selected_upgrade]
    expect selected.part == upgrade.part and selected.change == upgrade.change
  }
}
