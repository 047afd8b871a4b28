import ./example
import ./parts { parts_of }
import ./sketches

// A drawn house's parts all have the names that the forms offer.
test "each part has a description of its own, which leads to its row on a room's page" (seed: u32) {
  home = sketches.lifelike(seed).plan().home
  var described = Set<Text>()
  for id in home.ids() {
    (room, part) = parts.locate(home, id) else panic("that id is in the house")
    change: upgrading.Change = match part {
      :surface(_) | :window(_, _) => :u_value(1)
      :radiator(_) => :watts(1000)
      :ventilation => :recovery(80)
    }

    text = part_text(home, Upgrade { part: id, change })
    expect described.add(text)

    rest = text.strip_prefix("{room.name}: {part.name()}") else panic("{text} has the wrong names")
    number = rest.trim_prefix(" (").cut(' ').0.to_int() else 1
    expect parts_of(home, room).filter(other => other.name() == part.name())[number - 1] == part
  }
}

test "if the pump can't do it, the room that needs the most is named, with what it needs" {
  var home = example.row_house()
  home.conditions.pump = house.Pump { hottest: 49 }

  // The living room now needs 50 °C, and the bedroom 51.
  home.set_u_value(example.front_window, 0.7)
  result = sheet.assess(home)
  expect outcome_text(home, result) == "none (52 °C), held up by Bathroom, Bedroom and Living room"
  expect worst_limit_text(home, result) == "Bathroom +2"
  expect outlook(home, result) == "Bathroom would need 52 °C."
}

fn doors_text(u_value: units.UValue, area: units.Area) -> Text {
  upgrade = Upgrade {
    part: example.garden_doors,
    change: :opening(upgrading.Opening { u_value, area }),
  }

  change_text(example.row_house(), upgrade)
}

test "an upgrade with a size names just what differs from the window" {
  expect doors_text(2.8, 6.9) == "4.6 → 6.9 m²"
  expect doors_text(1.2, 6.9) == "U 2.8 → U 1.2, 4.6 → 6.9 m²"
  expect doors_text(1.2, 4.6) == "U 2.8 → U 1.2"
  expect doors_text(2.8, 4.6) == "U 2.8 → U 2.8"
}
