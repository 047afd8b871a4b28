import ./comparison { compare }
import ./example { front_door, front_window, towel_radiator }
import ./fixtures { squeezed, squeezed_lines }
import ./house { Id, Rating, Room, Ventilation }
import ./saved
import ./upgrading { Upgrade }

fn text_for(take home: House) -> Text {
  var current = Plan.new(home)
  current.put_upgrade(0, Upgrade { part: front_window, change: :u_value(1.2) })
  current.put_upgrade(1, Upgrade { part: front_window, change: :u_value(0.7) })
  current.put_upgrade(2, Upgrade { part: towel_radiator, change: :rating(Rating { watts: 2000 }) })
  comparison_text(current, compare(current))
}

const expected: [u8] = embed "../test/comparison.txt"

test "the comparison has every upgrade alone, the ticked ones stacked, and each room" {
  expect text_for(example.row_house()) == expected
}

test "the comparison is the same from a file that was saved before upgrades could have a size" {
  current = saved.decode(saved.example_file([
    saved.upgrade_entry(front_window, `{"u_value": 1.200}`, is_ticked: false),
    saved.upgrade_entry(front_window, `{"u_value": 0.700}`),
    saved.upgrade_entry(towel_radiator, `{"rating": {"watts": 2000, "exponent": 1.30}}`),
  ]))
  expect comparison_text(current, compare(current)) == expected
}

test "an upgrade that brings the house within the pump's reach stands out" {
  var home = example.row_house()
  home.conditions.pump = house.Pump { hottest: 51 }
  written = squeezed(text_for(home))
  expect written.contains("As the house stands none (53 °C) 5249 W Living room and Bathroom")
  expect written.contains("+ Bathroom: Towel radiator 1250 W → 2000 W 51 °C 4922 W Bedroom")
}

test "the comparison says which cold day and pump it's for" {
  var home = example.row_house()
  pump = house.Pump { coolest: 25, hottest: 60, drop: 8 }
  home.conditions = Conditions { outside: -7.5, ground: 10, neighbors: 18, pump }
  written = text_for(home)
  expect written.contains("-7.5 °C outside, the ground at 10 °C, the neighbors at 18 °C.")
  expect written.contains("water from 25 to 60 °C, which returns 8 °C cooler.")
}

// The example with these rooms unheated, and a better front door ticked.
fn plan_with_unheated(ids: [Id]) -> Plan {
  var home = example.row_house()
  for id in ids {
    home.put_room(Room { ..home.room(id), temperature: none }) catch e { panic("{e.message}") }
  }

  var current = Plan.new(home)
  current.put_upgrade(0, Upgrade { part: front_door, change: :u_value(1) })
  current
}

// Returns the lines with single spaces between their words.
fn lines_for(current: Plan) -> List<Text> {
  written = comparison_text(current, compare(current))
  expect written.lines().all(line => unicode.display_width(line) <= 80)
  squeezed_lines(written)
}

test "an unheated room is in a last table of its own, now and after" {
  lines = lines_for(plan_with_unheated([example.hall]))
  expect lines[4]
    == `"Water" is the lowest whole degree that keeps every heated room warm. Where the`
  expect lines[5]
    == `pump can't make that, it says "none", and then what the coldest room would need.`
  expect lines.has("As the house stands 54 °C 5204 W Living room")
  expect lines.has("Hall: Front door U 3.4 → U 1 53 °C 5108 W Living room")

  rooms = lines.find("ROOM BY ROOM") else panic("there's no such table")
  expect lines[rooms + 2..rooms + 7].map(line => line.cut(' ').0).join(" ")
    == "Living Kitchen Bedroom Study Bathroom"
  expect lines[rooms + 7..].join("\n")
    == "\nUNHEATED ROOMS\nRoom Temperature now Temperature after\nHall 12.8 °C 14.8 °C"
}

test "a room that only an upgrade settles has a question mark for now" {
  var current = Plan.new(fixtures.house_of([fixtures.room(1, "Box", none)], []))
  current.put_upgrade(0, Upgrade { part: 1, change: :ventilation(Ventilation { air_changes: 1 }) })
  expect lines_for(current).has("Box ? -10 °C")
}

test "with no heated room, no line has a water temperature" {
  lines = lines_for(plan_with_unheated(example.row_house().rooms.map(room => room.id)))
  expect lines.count(line => line == "As the house stands – 0 W –") == 2
  expect lines.count(line => line.ends_with("Hall: Front door U 3.4 → U 1 – 0 W –")) == 2
}
