// These tests run the real main on a simulated machine.
import tasks
import extra/tui
import server/scenarios {
  HostProcess, becomes_true, main_host, read_file, remove_file, run_command, start_command,
  write_file,
}
import ./example { front_window, garden_doors }
import ./house { House }
import ./keys { better_glass, ctrl_c, down, unheated_hall, wider_better_doors }
import ./plan { Plan }
import ./saved { example_file, upgrade_entry, with_id }
import ./upgrading { Upgrade }

const folder = "home"
const house_file = "{folder}/house.json"
const spare_file = "{folder}/unsaved-1.json"

fn with_machine(scene: fn()) { scenarios.run(main, autostart: false, scene) }

fn screen(running: HostProcess) -> Text {
  var pane = tui.Pane.new(80, 24, 0)
  _ = pane.push(running.terminal_output().bytes)
  pane.frame(0).text()
}

// Types the keys, and waits for the screen to show the text.
fn press(running: HostProcess, keys: Str, expected: Str) {
  running.type_text(keys)
  expect becomes_true(5s, () => screen(running).contains(expected))
}

fn start() -> HostProcess {
  running = start_command(folder, has_terminal: true)
  press(running, "", "Heat Sheet")
  running
}

fn quit(running: HostProcess) -> Int? {
  running.type_text("q")
  running.wait_for_exit(10s)
}

fn room_names(file: Str = house_file) -> List<Text> {
  current = saved.decode(read_file(file) else "") catch invalid {
    panic("{file}: {invalid.reason}")
  }

  current.home.rooms.map(room => room.name)
}

fn file_with_glass() -> Text {
  var current = Plan.new(example.row_house())
  current.put_upgrade(0, Upgrade { part: front_window, change: :u_value(1.2) })
  saved.encode(current)
}

// Returns the same JSON without its line breaks and indents.
fn respaced(contents: Str) -> Text { contents.lines().map(line => line.trim()).join("") }

fn start_with_example() -> HostProcess {
  write_file(house_file, example_file())
  start()
}

fn try_the_glass(running: HostProcess) {
  press(running, better_glass, "With 1 upgrade ticked.")
  expect becomes_true(5s, () => read_file(house_file) == file_with_glass())
}

test "the house and its upgrades are there the next time" with scenarios {
  with_machine(() => {
    first = start()
    first.type_text("x{better_glass}")
    expect quit(first) == 0
    press(start(), "", "52 °C water keeps every room warm. Held up by Bathroom.")
  })
}

test "an upgrade's size is there the next time" with scenarios {
  with_machine(() => {
    first = start()
    first.type_text("x{wider_better_doors}")
    expect quit(first) == 0

    next = start()
    press(next, "", "52 °C water keeps every room warm. Held up by Bathroom.")
    press(next, "", "The whole house loses 5073 W.")
    press(next, "v", "U 2.8 → U 1.2, 4.6 → 6.9 m²")
  })
}

test "an upgrade of only the size still follows its window's U-value the next time" with scenarios {
  with_machine(() => {
    first = start()
    first.type_text("x\r{down}t\t3.5\r")
    expect quit(first) == 0
    press(
      start(),
      "\r{down}e\t\t5.2\r",
      "54 °C water keeps every room warm. Held up by Living room.",
    )
  })
}

test "every kind of upgrade is read from a file, and saved under the same name" with scenarios {
  with_machine(() => {
    upgrades = [
      upgrade_entry(front_window, `{"u_value": 1.200}`),
      upgrade_entry(garden_doors, `{"area": 4.00}`),
      upgrade_entry(example.bedroom_window, `{"resized": {"u_value": 1.200,"area": 3.00}}`),
      upgrade_entry(example.front_radiator, `{"watts": 3000}`),
      upgrade_entry(example.back_radiator, `{"exponent": 1.10}`),
      upgrade_entry(example.towel_radiator, `{"rating": {"watts": 2000,"exponent": 1.10}}`),
      upgrade_entry(example.kitchen, `{"air_changes": 0.50}`),
      upgrade_entry(example.living, `{"recovery": 80}`),
      upgrade_entry(example.bedroom, `{"ventilation": {"air_changes": 0.40,"recovery": 70}}`),
    ]
    write_file(house_file, example_file(upgrades))
    running = start()
    press(running, "", "46 °C water keeps every room warm. Held up by Kitchen and Study.")
    press(running, "", "Next is Living room, at 42 °C.")
    press(running, "", "The whole house loses 4101 W.")
    press(running, "c-7\r", "-7 °C outside")
    expect quit(running) == 0

    expected = example_file(upgrades).replace(`"outside": -10.0`, `"outside": -7.0`)
    expect respaced(read_file(house_file) else "") == respaced(expected)
  })
}

test "an unheated room is there the next time" with scenarios {
  with_machine(() => {
    first = start()
    first.type_text("x{unheated_hall}")
    expect quit(first) == 0

    next = start()
    press(next, "", "The whole house loses 5204 W.")
    press(next, "", "12.8 °C")
  })
}

test "nothing is written until something is entered" with scenarios {
  with_machine(() => { expect quit(start()) == 0 and read_file(house_file) is none })
}

test "a change is kept however the program ends" with scenarios {
  with_machine(() => {
    running = start()
    press(running, "aStudy\t\t50\r", "▶ Study")
    match each("Ctrl-C", "term", "hup", "kill") {
      "Ctrl-C" => running.type_text(ctrl_c)
      "term" => running.signal(:term)
      "hup" => running.signal(:hup)
      else => {
        _ = tasks.sleep(1s)
        running.signal(:kill)
      }
    }

    expect running.wait_for_exit(10s) is some(code) and code != 0
    expect room_names() == ["Study"]
  })
}

test "two copies that change the house at once both keep their work" with scenarios {
  with_machine(() => {
    (first, second) = (start(), start())
    first.type_text("aStudy\t\t50\r")
    second.type_text("aHall\t\t20\r")
    expect becomes_true(
      5s,
      () => (screen(first) + screen(second)).contains("Not saved: another program has changed"),
    )
    expect [quit(first) else -1, quit(second) else -1].sorted() == [0, 1]
    expect (room_names() + room_names(spare_file)).sorted() == ["Hall", "Study"]
  })
}

test "a change that one copy couldn't save is kept when it's entered in the other" with scenarios {
  with_machine(() => {
    (first, second) = (start(), start())
    press(first, "aStudy\t\t50\r", "▶ Study")
    expect becomes_true(5s, () => read_file(house_file) is not none)
    press(second, "aHall\t\t50\r", "Not saved")
    press(second, "u", "There are no rooms yet")

    press(first, "eHall\r", "▶ Hall")
    expect quit(first) == 0
    code = quit(second)
    expect room_names() == ["Hall"]
    expect code == 1
  })
}

test "a full disk is reported, and the house is saved once there's room" with scenarios {
  with_machine(() => {
    running = start()
    main_host().edit_disk(disk => disk.free_bytes = 0)
    press(running, "aStudy\t\t50\r", "Not saved")
    main_host().edit_disk(disk => disk.free_bytes = 1 << 20)
    expect becomes_true(5s, () => not screen(running).contains("Not saved"))
    expect room_names() == ["Study"]
  })
}

test "a house that can't be saved anywhere is printed" with scenarios {
  with_machine(() => {
    running = start()
    main_host().edit_disk(disk => disk.free_bytes = 0)
    running.type_text("aStudy\t\t50\r")
    expect quit(running) == 1 and running.terminal_output().contains(`"name": "Study"`)
  })
}

test "a file that isn't a house is left alone" with scenarios {
  with_machine(() => {
    write_file(house_file, "shopping list")
    ended = run_command(folder)
    expect ended.exit_code == 1 and ended.stderr.contains("house.json isn't valid")
    expect read_file(house_file) == "shopping list"
  })
}

test "the program says so if there's no terminal, or no folder is named" with scenarios {
  with_machine(() => {
    ended = run_command(folder)
    expect ended.exit_code == 1 and ended.stderr.contains("can't use the terminal")
    expect run_command("").exit_code == 2
  })
}

test "each comparison is saved in a file of its own" with scenarios {
  with_machine(() => {
    running = start()
    press(running, "x{better_glass}vs", "Saved as comparison-1.txt")
    press(running, "e0.7\rs", "Saved as comparison-2.txt")
    expect (read_file("{folder}/comparison-1.txt") else "").contains("U 2.8 → U 1.2")
    expect (read_file("{folder}/comparison-2.txt") else "").contains("U 2.8 → U 0.7")

    main_host().edit_disk(disk => disk.free_bytes = 0)
    press(running, "s", "The comparison wasn't saved")
  })
}

test "if the older file is put back, her version goes in another as she quits" with scenarios {
  with_machine(() => {
    running = start_with_example()
    try_the_glass(running)
    theirs: Text = each(example_file(), `{`)
    write_file(house_file, theirs)
    running.type_text(each("q", ctrl_c))
    expect running.wait_for_exit(10s) == 1 and running.stderr().contains("unsaved-1.json")
    expect read_file(house_file) == theirs

    write_file(house_file, read_file(spare_file) else "")
    next = start()
    press(next, "", "52 °C water keeps every room warm. Held up by Bathroom.")
    press(next, "", "With 1 upgrade ticked.")
  })
}

test "a file that was deleted is written again as she quits" with scenarios {
  with_machine(() => {
    running = start_with_example()
    try_the_glass(running)
    remove_file(house_file)
    expect quit(running) == 0 and read_file(spare_file) is none
    press(start(), "", "52 °C water keeps every room warm.")
  })
}

test "a file that only has other spacing is left as it is" with scenarios {
  with_machine(() => {
    running = start_with_example()
    try_the_glass(running)
    write_file(house_file, respaced(file_with_glass()))
    expect quit(running) == 0 and read_file(spare_file) is none
    expect read_file(house_file) == respaced(file_with_glass())
  })
}

test "other spacing isn't written over for a later change, which can be undone" with scenarios {
  with_machine(() => {
    running = start_with_example()
    write_file(house_file, respaced(example_file()))
    press(running, better_glass, "Not saved")
    if each(false, true) {
      press(running, "u", "Undone.")
      expect quit(running) == 0 and read_file(spare_file) is none
    } else {
      expect quit(running) == 1 and read_file(spare_file) == file_with_glass()
    }

    expect read_file(house_file) == respaced(example_file())
  })
}

test "a run that only looks leaves an edit alone" with scenarios {
  with_machine(() => {
    running = start_with_example()
    press(running, "\r", "‹ Living room ›")
    edited = example_file().replace(`"temperature": 20.0`, `"temperature": 21`)
    write_file(house_file, edited)
    expect quit(running) == 0 and read_file(spare_file) is none
    expect read_file(house_file) == edited and edited != example_file()
  })
}

type Work = only_looked | upgraded | undone | undone_before_saving | emptied
type Fate = untouched | respaced | other_house | other_upgrades | damaged | unreadable | deleted

table Stop | usual_code: Int {
  q        | 0
  ctrl_c   | 130
  hup      | 129
  int      | 130
  quit     | 131
  term     | 143
}

// Returns her house and upgrades, as they'd be saved.
fn Work.carry_out(self, running: HostProcess) -> Text {
  match self {
    :only_looked => press(running, "\re\rv", "There are no upgrades yet.")
    :upgraded => {
      try_the_glass(running)
      return file_with_glass()
    }
    :undone => {
      try_the_glass(running)
      press(running, "u", "Undone.")
    }
    :undone_before_saving => press(running, "du", "Undone.")
    :emptied => {
      press(running, "dddddd", "There are no rooms yet.")
      return saved.encode(Plan.new(House.new()))
    }
  }

  example_file()
}

// Returns what the file then has.
fn Fate.befall(self, hers: Str) -> Text? {
  var other = saved.decode(hers) catch invalid { panic("{invalid.reason}") }
  other.set_home(example.row_house())
  other.put_upgrade(0, Upgrade { part: garden_doors, change: :u_value(0.7), is_ticked: false })
  left: Text? = match self {
    :untouched | :unreadable => hers
    :respaced => respaced(hers)
    :other_house => hers.replace(`"hottest": 55`, `"hottest": 56`)
    :other_upgrades => saved.encode(other)
    :damaged => ""
    :deleted => none
  }

  if left is some(contents) { write_file(house_file, contents) } else { remove_file(house_file) }
  if self is :unreadable { main_host().edit_disk(disk => disk.denied = [house_file]) }
  left
}

fn Stop.send(self, running: HostProcess) {
  match self {
    :q => running.type_text("q")
    :ctrl_c => running.type_text(ctrl_c)
    :hup => running.signal(:hup)
    :int => running.signal(:int)
    :quit => running.signal(:quit)
    :term => running.signal(:term)
  }
}

test "however a run ends, neither her work nor anyone else's is lost" with scenarios {
  with_machine(() => {
    (work, fate, stop) = (each(Work.all), each(Fate.all), each(Stop.all))
    running = start_with_example()
    hers = work.carry_out(running)
    _ = tasks.sleep(1s)
    expect read_file(house_file) == hers

    left = fate.befall(hers)
    stop.send(running)
    code = running.wait_for_exit(10s)
    main_host().edit_disk(disk => disk.denied = [])

    has_worked = work is not :only_looked
    expect read_file(house_file) == if has_worked and fate is :deleted { some(hers) } else { left }
    if has_worked and fate is :other_house | :other_upgrades | :damaged | :unreadable {
      expect read_file(spare_file) == hers and running.stderr().contains("is in unsaved-1.json")
      expect code == if stop is :q | :ctrl_c { 1 } else { stop.usual_code }
    } else {
      expect read_file(spare_file) is none and running.stderr() == "" and code == stop.usual_code
    }
  })
}

// Returns what's said of a file that has to be refused, and left as it is.
fn refusal_of_file(contents: Str) -> Text {
  write_file(house_file, contents)
  ended = run_command(folder)
  expect ended.exit_code == 1 and read_file(house_file) == contents
  ended.stderr.trim_prefix("heatsheet: ").trim()
}

// The same, for the example with one name replaced.
fn refusal_of(from: Str, to: Str) -> Text { refusal_of_file(example_file().replace(from, to)) }

test "a file in which two rooms have one name is refused, with their ids" with scenarios {
  with_machine(() => {
    expect refusal_of(`"Bathroom"`, `" living room "`)
      == "house.json isn't valid: The rooms with id {example.living} and id {example.bathroom} have the same name."
  })
}

test "a file in which something has no name is refused, with its id" with scenarios {
  with_machine(() => {
    expect refusal_of(`"Living room"`, `"   "`)
      == "house.json isn't valid: The room with id {example.living} has no name."
    expect refusal_of(`"Front window"`, `""`)
      == "house.json isn't valid: The window or door with id {front_window} has no name."
  })
}

test "a file in which two things have one id is refused" with scenarios {
  with_machine(() => {
    (from, to) =
      each((example.study, example.kitchen), (example.living_party_wall, example.living_floor))
    expect refusal_of_file(with_id(example_file(), "id", from, to))
      == "house.json isn't valid: Two things have the same id."
  })
}

test "a file with an upgrade for the wrong kind of part is refused" with scenarios {
  with_machine(() => {
    upgrade = each(
      upgrade_entry(example.front_wall, `{"area": 5}`),
      upgrade_entry(example.living, `{"watts": 5}`),
      upgrade_entry(example.back_radiator, `{"recovery": 5}`),
      upgrade_entry(front_window, `{"exponent": 1.1}`),
    )
    expect refusal_of_file(example_file([upgrade]))
      == "house.json isn't valid: Upgrade 1 isn't for a part of that kind in this house."
  })
}

test "a line break in a name is shown as a space, and stays in the file" with scenarios {
  with_machine(() => {
    edited = example_file().replace(`"Bathroom"`, `"Bath\nroom"`)
    write_file(house_file, edited)
    running = start()
    press(running, "", "Next is Bath room, at 52 °C.")
    rows = screen(running).lines().filter(line => line.contains("■"))
    expect rows.size == 6 and rows[5].contains("Bath room")
    expect quit(running) == 0 and read_file(house_file) == edited
  })
}

test "a file that lacks an entry is refused, and the entry is named" with scenarios {
  with_machine(() => {
    (removed, entry) = each(
      (`"outside": -10.0,`, "conditions.outside"),
      (`"ground": 9.0,`, "conditions.ground"),
      (`"neighbors": 15.0,`, "conditions.neighbors"),
      (`,"pump": {"coolest": 20,"hottest": 55,"drop": 5}`, "conditions.pump"),
      (`"coolest": 20,`, "conditions.pump.coolest"),
      (`"hottest": 55,`, "conditions.pump.hottest"),
      (`,"drop": 5`, "conditions.pump.drop"),
      (
        `,"windows": [{"id": 51,"name": "Front window","area": 5.20,"u_value": 2.800}]`,
        "surfaces[0].windows",
      ),
      (
        `,"radiators": [{"id": 14,"name": "Radiator","rating": {"watts": 700,"exponent": 1.30}}]`,
        "rooms[2].radiators",
      ),
      (`,"recovery": 0`, "rooms[0].ventilation.recovery"),
      (`,"exponent": 1.30`, "rooms[0].radiators[0].rating.exponent"),
      (`,"is_ticked": true`, "upgrades[0].is_ticked"),
    )
    expect refusal_of_file(respaced(file_with_glass()).replace(removed, ""))
      == "house.json isn't valid: \"{entry}\": is needed"
  })
}

test "a file with two ticked upgrades of one part is refused, with their numbers" with scenarios {
  with_machine(() => {
    running = start()
    running.type_text("x{better_glass}t0.7\r")
    expect quit(running) == 0
    expect refusal_of_file((read_file(house_file) else "").replace("false", "true"))
      == "house.json isn't valid: Upgrades 1 and 2 are for the same part, and are both ticked."
  })
}
