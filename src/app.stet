// The state of the interface, and what the user can do to it. This module knows nothing about the
// screen or about files.
import ./example
import ./house { House }
import ./sheet { Sheet, assess }

pub type App { pub readonly home: House, pub readonly result: Sheet, pub selected_room: Size = 0 }

pub fn App.new(take home: House) -> App { App { result: assess(home), home } }

// Every change goes through here, so that the results are never stale.
fn App.change(edit self, take home: House) {
  @result = assess(home)
  @home = home
}

pub fn App.load_example(edit self) { @change(example.row_house()) }
