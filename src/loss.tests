import ./fixtures { room }
import ./units { watts_text }

test "ventilation costs 0.34 W for each m³ an hour and each degree" {
  var study = room(1, "Study", 20, air_changes: 0.5)
  expect ventilation_loss(study, -10) == 255_000_000

  study.ventilation.recovery = 80
  expect watts_text(ventilation_loss(study, -10)) == "51 W"
}

test "air that's warmer than the room is a gain" {
  expect watts_text(ventilation_loss(room(1, "Cellar", 10, air_changes: 1), 12)) == "-34 W"
}
