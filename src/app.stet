// The state of the interface, and what the user can do to it. This module knows nothing about the
// screen or about files.
import ./editing { Editor, Subject }
import ./example
import ./house { House, Room }
import ./parts { Part, parts_of }
import ./sheet { Sheet, assess }

pub type Page = rooms | room

pub type App {
  pub readonly home: House,
  pub readonly result: Sheet,
  // The house before each change, the latest last. They're frozen since an App is copied at each
  // key.
  past: List<Frozen<House>> = [],
  pub page: Page = :rooms,
  pub selected_room: Size = 0,
  pub selected_part: Size = 0,
  pub editor: Editor? = none,
  // A message that stays until the next key.
  pub notice: Text = "",
}

pub fn App.new(take home: House) -> App { App { result: assess(home), home } }

fn App.change(edit self, take home: House) {
  if home == @home { return }
  @past.push(Frozen.of(@home))
  @set_home(home)
}

// Every change goes through here, so that the results are never stale.
fn App.set_home(edit self, take home: House) {
  @result = assess(home)
  @home = home
  if @selected_room >= @home.rooms.size {
    @selected_room = max(@home.rooms.size - 1, 0)
    @page = :rooms
  }
}

pub fn App.undo(edit self) {
  earlier = @past.pop() else return @notice.add("There's nothing to undo.")
  @set_home(earlier.value)
  @notice = "Undone."
}

pub fn App.load_example(edit self) { @change(example.row_house()) }

pub fn App.room(self) -> Room { @home.rooms[@selected_room] }

pub fn App.part(self) -> Part { parts_of(@home, @room())[@selected_part] }

pub fn App.open_room(edit self) { (@page, @selected_part) = (:room, 0) }

// Moves on to another room's page, going round at the ends.
pub fn App.step_room(edit self, step: Int) {
  @selected_room = (@selected_room + step).floor_mod(@home.rooms.size)
  @open_room()
}

// Makes the change and closes the form, or leaves it open with the reason why not.
pub fn App.accept_form(edit self) {
  edit editor = @editor else return
  changed = editor.applied_to(@home) catch refusal {
    editor.refusal = refusal
    return
  }

  subject = editor.subject
  @editor = none
  @change(changed)
  @select(subject)
}

fn App.select(edit self, subject: Subject) {
  match subject {
    :conditions => {}
    :room(id) => @selected_room =
      @home.rooms.find_where(room => room.id == id) else panic("it was just put there")
    :surface(id, _) | :window(id, _) | :radiator(id, _) => {
      room = @room()
      @selected_part = parts_of(@home, room).find_where(part => part.id(room) == id)
        else panic("it was just put there")
    }
  }
}

pub fn App.add_window(edit self) {
  match @part() {
    :surface(surface) | :window(surface, _) =>
      @editor = editing.new_window(surface, @home.unused_id())
    :ventilation | :radiator(_) => @notice = "First select the wall that the window or door is in."
  }
}

pub fn App.remove_room(edit self) {
  room = @room()
  var changed = @home
  changed.remove_room(room.id)
  @removed(room.name, changed)
}

pub fn App.remove_part(edit self) {
  var changed = @home
  name = match @part() {
    :surface(surface) => {
      changed.remove_surface(surface.id)
      surface.name
    }
    :window(surface, window) => {
      changed.remove_window(surface.id, window.id)
      window.name
    }
    :radiator(radiator) => {
      changed.remove_radiator(@room().id, radiator.id)
      radiator.name
    }
    :ventilation => return @notice.add("Every room has ventilation, but you can set it to 0.")
  }

  @removed(name, changed)
}

fn App.removed(edit self, name: Str, take changed: House) {
  @notice = "Deleted {name}. Press u to undo."
  @change(changed)
}
