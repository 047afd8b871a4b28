import ./comparison { compare }
import ./example
import ./house { Rating }
import ./plan { Upgrade }

fn text_for(take home: House) -> Text {
  var current = Plan.new(home)
  current.put_upgrade(0, Upgrade { part: 51, change: :u_value(1.2) })
  current.put_upgrade(1, Upgrade { part: 51, change: :u_value(0.7) })
  current.put_upgrade(2, Upgrade { part: 17, change: :rating(Rating { watts: 2000 }) })
  comparison_text(current, compare(current))
}

const expected: [u8] = embed "../test/comparison.txt"

test "the comparison has every upgrade alone, the ticked ones stacked, and each room" {
  expect text_for(example.row_house()) == expected
}

test "an upgrade that brings the house within the pump's reach stands out" {
  var home = example.row_house()
  home.conditions.pump = house.Pump { hottest: 51 }
  written = text_for(home).words().list().join(" ")
  expect written.contains("As the house stands none (53 °C) 5249 W Living room and Bathroom")
  expect written.contains("+ Bathroom: Towel radiator 1250 W → 2000 W 51 °C 4922 W Bedroom")
}

test "the comparison says which cold day and pump it's for" {
  var home = example.row_house()
  pump = house.Pump { coolest: 25, hottest: 60, drop: 8 }
  home.conditions = Conditions { outside: -7.5, ground: 10, neighbors: 18, pump }
  written = text_for(home)
  expect written.contains("-7.5 °C outside, the ground at 10 °C, the neighbors at 18 °C.")
  expect written.contains("water from 25 to 60 °C, which returns 8 °C cooler.")
}
