import ./example { front_radiator, front_wall, front_window, garden_doors, towel_radiator }
import ./house { Rating, Ventilation }
import ./sheet { assess }
import ./sketches { Sketch }

fn full_plan() -> Plan {
  var current = Plan.new(example.row_house())
  current.put_upgrade(0, Upgrade { part: front_window, change: :u_value(1.2) })
  current.put_upgrade(1, Upgrade {
    part: towel_radiator,
    change: :rating(Rating { watts: 2000 }),
    is_ticked: false,
  })

  current.put_upgrade(2, Upgrade {
    part: example.bedroom,
    change: :ventilation(Ventilation { air_changes: 0.4 }),
  })

  current
}

test "a plan reads back as it was saved" (conditions: Conditions, room: Room) {
  var current = full_plan(), home = example.row_house()
  home.conditions = conditions
  home.put_room(Room { ..room, id: 99, name: "{sketches.valid_name(room.name)} 7", radiators: [] })
  current.set_home(home)
  expect decode(encode(current)) == current
}

test "a plan with any parts and upgrades reads back as it was saved" (sketch: Sketch) {
  current = sketch.tidied().plan()
  expect decode(encode(current)) == current
}

// Returns an upgrade as house.json has it, but on one line.
pub fn upgrade_entry(part: Id, change: Str, is_ticked: Bool = true) -> Text {
  "\{\"part\": {part},\"change\": {change},\"is_ticked\": {is_ticked}}"
}

// Returns the example's house.json, with these upgrades written into it as if by hand.
pub fn example_file(upgrade_entries: [Text] = []) -> Text {
  encode(Plan.new(example.row_house()))
    .replace(`"upgrades": []`, "\"upgrades\": [{upgrade_entries.join(",")}]")
}

fn reason_for(contents: Str) -> Text {
  _ = decode(contents) catch invalid { return invalid.reason }
  "accepted"
}

fn reason_after(from: Str, to: Str) -> Text { reason_for(encode(full_plan()).replace(from, to)) }

// Puts another id into each entry of this name that has the id `from`.
pub fn with_id(file: Str, entry: Str, from: Id, to: Id) -> Text {
  file.replace("\"{entry}\": {from},", "\"{entry}\": {to},")
}

fn reason_after_id(entry: Str, from: Id, to: Id) -> Text {
  reason_for(with_id(encode(full_plan()), entry, from, to))
}

test "a file that breaks a rule is refused, with the reason" {
  expect reason_after(`"area": 5.20`, `"area": 9.41`)
    .contains("Front wall (id 21): The windows would be larger")
  expect reason_after_id("id", garden_doors, front_radiator) == "Two things have the same id."
  expect reason_after_id("room", example.bathroom, 7).contains("a room that isn't there")
  expect reason_after_id("part", front_window, front_radiator)
    .starts_with("Upgrade 1 isn't for a part")
  expect reason_after_id("part", towel_radiator, 99).starts_with("Upgrade 2 isn't for a part")
  expect reason_after(`"u_value": 0.550`, `"u_value": -0.550`).contains("surfaces[0].u_value")
  expect reason_after(`"coolest": 20`, `"coolest": 56`).contains("above its hottest")
  expect reason_after(`"recovery"`, `"recovered"`).contains("rooms[0].ventilation.*")
  expect reason_after(`"Towel radiator"`, `"\n"`)
    == "The radiator with id {towel_radiator} has no name."
  expect reason_after(`"Study wall"`, `"\u00a0"`)
    == "The surface with id {example.study_wall} has no name."
  expect reason_after(`"Hall"`, `"LIVING\r\nroom"`)
    == "The rooms with id {example.living} and id {example.hall} have the same name."
}

test "an unheated room's temperature is null, and one that's left out is still refused" {
  unheated = encode(full_plan()).replace(`"temperature": 15.0`, `"temperature": null`)
  expect decode(unheated).home.rooms[2].temperature is none and encode(decode(unheated)) == unheated
  expect reason_after(`"temperature": 15.0,`, "") == `"rooms[2].temperature": is needed`
}

test "a damaged file is refused, or else can be assessed" (position: u16, digit: u8) {
  var bytes = encode(full_plan()).into_bytes()
  digits = List.filled_by(bytes.size, at => at).filter(at => bytes[at].is_digit())
  bytes[digits[position % digits.size]] = '0' + digit % 10
  current = decode(bytes) catch _ { return }
  expect assess(current.tried()).rows.size == 6
}

test "a size in the file has to be a window's, and to fit its wall" {
  glass = `"u_value": 1.200`
  expect reason_after(glass, `"resized": {"u_value": 1.2, "area": 9.4}`) == "accepted"
  expect reason_after(glass, `"resized": {"u_value": 1.2, "area": 9.41}`)
    .starts_with("Upgrade 1: The windows would be larger than their wall.")
  expect reason_after(glass, `"resized": {"u_value": 1.2, "area": 0}`).contains("resized.area")

  sized = encode(full_plan()).replace(glass, `"resized": {"u_value": 1.2, "area": 6}`)
  expect decode(with_id(sized, "part", front_window, front_wall)) fails Invalid {
    reason: "Upgrade 1 isn't for a part of that kind in this house.",
  }
}

// Returns the path of every entry in this value, at any depth, as in ".rooms[0].name".
fn entry_paths(node: json.Node, path: Str = "") -> List<Text> {
  var paths = List<Text>()
  match node.value() {
    :object(members) => for member in members {
      paths.push("{path}.{member.name}")
      paths.append(entry_paths(member.value, "{path}.{member.name}"))
    }
    :list(items) => for at, item in items.list() { paths.append(entry_paths(item, "{path}[{at}]")) }
    else => {}
  }

  paths
}

// Writes the value with the entry at `target` replaced, or left out if `replacement` is none.
fn with_entry(node: json.Node, target: Str, replacement: Str?, path: Str = "") -> Text {
  match node.value() {
    :object(members) => {
      entries = members.list().filter_map(member => {
        inner = "{path}.{member.name}"
        value: Text = if inner == target {
          try replacement
        } else {
          with_entry(member.value, target, replacement, inner)
        }

        some("{json.quote(member.name)}: {value}")
      })

      "\{{entries.join(", ")}}"
    }
    :list(items) => {
      values = List.filled_by(
        items.count(),
        at => with_entry(node.item(at), target, replacement, "{path}[{at}]"),
      )
      "[{values.join(", ")}]"
    }
    else => node.json()
  }
}

test "whichever entry of a drawn file is taken out or made null, it's named and not guessed" (
  seed: u32,
  conditions: Conditions,
) {
  current = Sketch { ..sketches.lifelike(seed, max_rooms: 2), conditions }.plan()
  file = json.parse(encode(current))
  expect decode(with_entry(file.root(), "no entry", none)) == current

  for path in entry_paths(file.root()) {
    entry = path.trim_prefix(".")

    // The one entry of a change, or of what's beyond a wall, could have had any of several names.
    outer = entry.cut_last('.').0
    is_choice = outer.ends_with(".change") or outer.ends_with(".beyond")
    expect reason_for(with_entry(file.root(), path, none))
      .starts_with(if is_choice { "\"{outer}\": " } else { "\"{entry}\": is needed" })

    // A null temperature is an unheated room's.
    if not entry.ends_with(".temperature") {
      expect reason_for(with_entry(file.root(), path, "null")).starts_with("\"{entry}\": ")
    }
  }
}

test "a missing end of the pump's range is named, even if its default would be past the other" {
  range = `"coolest": 20,` + "\n      " + `"hottest": 55,`
  expect reason_after(range, `"coolest": 60,`) == `"conditions.pump.hottest": is needed`
  expect reason_after(range, `"hottest": 15,`) == `"conditions.pump.coolest": is needed`
}
