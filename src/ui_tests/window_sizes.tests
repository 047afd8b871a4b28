// Upgrades that change the size of a window or a door. Those that don't fit are in refusals.tests.
import random
import ../example
import ../house { House }
import ../keys {
  down, escape, right, three_windows, top, unheated_hall, wider_better_doors, wider_doors,
}
import ../plan { Plan }
import ../saved
import ../upgrading { Upgrade }
import ./user { User }

// Returns the area that the windows leave of the first wall with these upgrades, which may be less
// than none.
fn left_of_wall(home: House, upgrades: [Upgrade]) -> Int {
  wall = home.surfaces[0]
  var left_over = wall.solid_area()
  for upgrade in upgrades {
    window = wall.windows.first_where(other => other.id == upgrade.part) else continue
    if upgrade.change is :area(area) { left_over -= area.units - window.area.units }
    if upgrade.change is :opening(tried) { left_over -= tried.area.units - window.area.units }
  }

  left_over
}

test "only a window's upgrade asks for an area, below the U-value" {
  var user = User()
  expect not user.press("x\rt").contains("Area, m²")
  lines = user.press("{escape}{down}t").lines()
  at = lines.find_where(line => line.contains("U-value, W/m²K 2.8")) else panic("no U-value")
  expect lines[at + 1].contains("Area, m² 5.2")
}

test "wider doors take more of their wall, until that's undone or deleted" {
  var user = User()
  living = user.press("x{wider_doors}")
  expect living.contains("55 °C water keeps every room warm. Held up by Living room.")
  expect living.contains("‹ Living room › at 20 °C loses 2374 W")
  expect living.contains("Back wall outside, -10 °C 1.40 0.55 23 W")
  expect living.contains("└ Garden doors * in a wall of 8.3 m² 6.90 2.8 580 W")
  expect user.press("v").contains("\n4.6 → 6.9 m² Living room")
  expect user.state.plan.home == example.row_house()

  _ = user.press(each("u", "d"))
  expect user.state.plan == Plan.new(example.row_house())
}

test "an upgrade keeps its size when its U-value is edited, and is unticked like any other" {
  var user = User()
  expect user.press("x{wider_better_doors}").contains("\nU 2.8 → U 1.2, 4.6 → 6.9 m² Bathroom")
  ticked = user.press("v")
  expect ticked.contains("52 °C water keeps every room warm. Held up by Bathroom.")
  expect ticked.contains("house loses 5073 W.")

  unticked = user.press("v v")
  expect unticked.contains("53 °C water keeps") and unticked.contains("house loses 5249 W.")
  expect user.press("\r").contains("└ Garden doors in a wall of 8.3 m² 4.60 2.8")
}

test "each line of the saved comparison has its own areas" {
  var user = User()
  _ = user.press("x{wider_better_doors}v\r{down}t\t3.5\r")
  (alone, some(stacked)) = user.saved_comparison().cut_text(" THE TICKED") else panic("no table")
  expect alone.contains("Garden doors U 2.8 → U 1.2, 4.6 → 6.9 m² 52 °C 5073 W Bathroom")
  expect alone.ends_with("Front window 5.2 → 3.5 m² 52 °C 5134 W Living room and Bathroom")

  // This is exactly 4958.5 W.
  expect stacked.contains("Front window 5.2 → 3.5 m² 52 °C 4959 W Bathroom ROOM BY ROOM")
}

test "a larger door warms an unheated hall, and is on both rooms' pages" {
  var user = User()
  before = user.press("x{unheated_hall}{top}\r{down.repeat(6)}gDoor\t2\t5\r")
  expect before.contains("Hall wall Hall, 13.4 °C") and before.contains("loses 2296 W")

  living = user.press("t\t4\r")
  expect living.contains("Hall wall Hall, 13.8 °C 7.20") and living.contains("loses 2317 W")

  hall = user.press(right + right)
  expect hall.contains("Hall wall Living room, 20 °C 7.20")
  for page in [living, hall] { expect page.contains("└ Door * in a wall of 11.2 m² 4.00") }
}

test "whatever is done to a crowded wall, all that's compared fits it, and opens again" (
  seed: u32,
) {
  var user = User(), rng = random.new(seed)
  _ = user.press(three_windows + escape)
  for _ in 0..20 {
    (row, size) = (down.repeat(rng.below(3)), 1 + rng.below(6))
    actions = [
      "\r{down}{row}t\t{size}\r",
      "\r{down}{row}t1\t{size}\r",
      "\r{down}{row}t1\r",
      "\r{down}{row}e\t{size}\r",
      "\r{down}{row}d{top}g\t1\t3\r",
      "\re\t\t{6 + size}\r",
      "v{top}{row} ",
      "v{top}{row}e\t{size}\r",
      "v{top}{row}d",
    ]
    _ = user.press("{actions[rng.below(actions.size)]}{escape}{escape}")

    current = user.state.plan
    var ticked = List<Upgrade>()
    for upgrade in current.upgrades {
      if upgrade.is_ticked { ticked.push(upgrade) }
      expect left_of_wall(current.home, [upgrade]) >= 0 and left_of_wall(current.home, ticked) >= 0
    }

    expect user.state.tried.surfaces[0].solid_area() == left_of_wall(current.home, ticked)
    expect saved.decode(saved.encode(current)) == current
  }
}
