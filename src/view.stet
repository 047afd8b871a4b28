// What the screen shows, and what each key does.
import extra/term_ui as ui
import ./app { App }
import ./loss
import ./units { degrees_text, watts_text }

const room_columns = [
  ui.TableColumn { title: "Room" },
  ui.TableColumn { title: "Kept at", width: :fixed(8), align: :right },
  ui.TableColumn { title: "Loses", width: :fixed(8), align: :right },
]

// This runs again after every key, so it changes the state only inside a handler.
pub fn show(edit state: App) {
  rooms = state.home.rooms
  state.selected_room = ui.table_list(
    "rooms",
    room_columns,
    rooms.size,
    state.selected_room,
    (row, column) => {
      room = rooms[row]
      cells = [
        room.name,
        degrees_text(room.temperature),
        watts_text(loss.room_loss(state.home, room)),
      ]
      ui.label(cells[column], align: room_columns[column].align)
    },
  )

  if ui.is_pressed(:char('q'), help: "quit") { ui.quit() }
  ui.key_help()
}
