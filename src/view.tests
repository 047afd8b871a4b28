import ./fixtures { room }
import ./house { House }

test "the table shows what each room loses" {
  var home = House.new()
  home.put_room(room(1, "Study", 20, air_changes: 0.5))
  var state = App.new(home), session = ui.Session.new((80, 24))
  frame = session.render((edit provider) => with ui.View = edit provider { show(edit state) })
  expect ui.highlighted_text(frame).words().list().join(" ") == "Study 20 °C 255 W"
}
