// The state of the interface, and what the user can do to it. This module knows nothing about the
// screen or about files.
part selection

import ./comparison { Comparison, compare }
import ./editing { Editor, Subject }
import ./example
import ./fitting
import ./house { House, Id, Room }
import ./parts { Part, parts_of }
import ./plan { Plan }
import ./sheet { Sheet, assess }
import ./upgrading { Upgrade }
import ./words

pub type Page = rooms | room | upgrades

// The pages show `tried`, which is the house with its ticked upgrades, and `result` is for that.
// Forms and deletions work on the plan's own house. The two have the same parts in the same order.
pub type App {
  pub readonly plan: Plan,
  pub readonly tried: House,
  pub readonly result: Sheet,
  pub readonly comparison: Comparison,
  // The plan before each change. These are frozen because an App is copied at each key.
  past: List<Frozen<Plan>> = [],
  // Whether this run has changed the plan, even if that has been undone.
  pub readonly has_changed: Bool = false,
  pub page: Page = :rooms,
  pub selected_room: Size = 0,
  pub selected_part: Size = 0,
  pub selected_upgrade: Size = 0,
  pub editor: Editor? = none,
  // A message that stays until the next key.
  pub notice: Text = "",
  // Why the latest changes aren't saved, for as long as that's so.
  pub save_problem: Text? = none,
}
  // What's shown is never stale, and is for the entered house with just its ticked upgrades.
  claim upgrading.is_with_upgrades(@tried, @plan.home, @plan.upgrades)
  claim @result == assess(@tried)
  claim @comparison == compare(@plan)

pub fn App.new(take first: Plan) -> App {
  tried = first.tried()
  App { result: assess(tried), comparison: compare(first), tried, plan: first }
}

// Every change goes through here, so that neither the results nor the selection are ever stale.
fn App.set_plan(edit self, take next: Plan) {
  claim @plan == next and @past == old @past

  @carry_selection_to(next.home)
  @tried = next.tried()
  @result = assess(@tried)
  @comparison = compare(next)
  @plan = next
  @has_changed = true
}

fn App.change(edit self, take next: Plan) {
  claim @plan == next

  if next == @plan { return }
  @past.push(Frozen.of(@plan))
  @set_plan(next)
}

// This is for deleting things, or filling an empty house.
fn App.change_home(edit self, take home: House) {
  // The cold day and the pump are only changed by their own form, or by undoing that.
  proved require home.conditions == @plan.home.conditions
  claim @plan.home == home

  var next = @plan
  next.set_home(home) catch _ { panic("the upgrades that are left still fit") }
  @change(next)
}

pub fn App.undo(edit self) {
  // The same room stays open or selected. If it's gone, no other room's page takes its place.
  claim if (old @plan).home.rooms.get(old @selected_room) is some(was) {
    if house.has_room(@plan.home.rooms, was.id) {
      @page == old @page and @plan.home.rooms.get(@selected_room)?.id == some(was.id)
    } else {
      @page == :rooms
    }
  }

  earlier = @past.pop() else return @notice.add("There's nothing to undo.")
  @carry_selected_upgrade_back_to(earlier.value.upgrades)
  @set_plan(earlier.value)
  @notice = "Undone."
}

pub fn App.load_example(edit self) {
  claim @plan.home.conditions == old @plan.home.conditions

  // If the conditions were assigned here, a House's claims would have to be proved here too, and
  // every proof about a house would then assume that the calls in an App's claims return.
  @change_home(example.row_house(@plan.home.conditions))
}

// Makes the change and closes the form, or leaves it open with the reason why not.
pub fn App.accept_form(edit self) {
  // Trying an upgrade never changes the house that was entered.
  claim if (old @editor)?.subject is some(:upgrade(_, _)) { @plan.home == old @plan.home }

  // Only their own form changes the cold day or the pump.
  claim if (old @editor)?.subject is not some(:conditions) {
    @plan.home.conditions == old @plan.home.conditions
  }

  // A form that's refused stays open, and changes nothing.
  claim if @editor is not none { @plan == old @plan }

  edit editor = @editor else return
  changed = editor.applied_to(@plan) catch refusal {
    editor.refusal = refusal
    return
  }

  subject = editor.subject
  @editor = none
  @change(changed)
  @select(subject)
}

pub fn App.add_window(edit self) {
  match @part() {
    :surface(surface) | :window(surface, _) =>
      @editor = editing.new_window(surface, @plan.home.unused_id())
    :ventilation | :radiator(_) => @notice = "First select the wall that the window or door is in."
  }
}

pub fn App.remove_room(edit self) {
  claim @plan.home.conditions == old @plan.home.conditions

  room = @room()
  var changed = @plan.home
  changed.remove_room(room.id)
  @removed(room.name, changed)
}

pub fn App.remove_part(edit self) {
  claim @plan.home.conditions == old @plan.home.conditions

  var changed = @plan.home
  part = @part()
  match part {
    :surface(surface) => changed.remove_surface(surface.id)
    :window(surface, window) => changed.remove_window(surface.id, window.id)
    :radiator(radiator) => changed.remove_radiator(@room().id, radiator.id)
    :ventilation => return @notice.add("Every room has ventilation, but you can set it to 0.")
  }

  @removed(part.name(), changed)
}

fn App.removed(edit self, name: Str, take changed: House) {
  proved require changed.conditions == @plan.home.conditions
  claim @plan.home == changed

  @notice = "Deleted {name}. Press u to undo."
  @change_home(changed)
}

pub fn App.toggle_upgrade(edit self) {
  claim @plan.home == old @plan.home
  claim if (old @plan).can_toggle(@selected_upgrade) {
    @plan.upgrades[@selected_upgrade].is_ticked != (old @plan).upgrades[@selected_upgrade].is_ticked
  } else {
    @plan == old @plan
  }

  var next = @plan
  next.toggle_upgrade(@selected_upgrade) catch misfit {
    return @notice.add(words.misfit_text(misfit))
  }

  @change(next)
}

pub fn App.remove_upgrade(edit self) {
  claim @plan.home == old @plan.home
  claim if fitting.every_trial_fits(@plan.home, (old @plan).upgrades.without(@selected_upgrade)) {
    @plan.upgrades == (old @plan).upgrades.without(@selected_upgrade)
  } else {
    @plan == old @plan
  }

  var next = @plan
  next.remove_upgrade(@selected_upgrade) catch misfit {
    return @notice.add(words.misfit_text(misfit))
  }

  @change(next)
  @notice = "Deleted the upgrade. Press u to undo."
}
