// The state of the interface, and what the user can do to it. This module knows nothing about the
// screen or about files.
import ./house { House }

pub data App { home: House, selected_room: Size = 0 }

pub fn App.new(take home: House) -> App { App { home } }
