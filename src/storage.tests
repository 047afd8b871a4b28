import sim
import system { FakeDisk }
import ./example
import ./sketches
import ./upgrading

with Fs, Disk, FileInfo, FileControl = FakeDisk.new()

test "whatever the disk does, the file holds a whole house, and the next save works" {
  first = Plan.new(example.row_house())
  var second = copy first
  second.put_upgrade(0, upgrading.Upgrade { part: example.front_window, change: :u_value(1.2) })
  var third = copy second
  third.toggle_upgrade(0)

  var files = open("home").0
  files.save(first)
  simulate(() => {
    files.save(second) catch _ {}
  })

  found = open("home").1
  expect found == second or (found == first and not files.holds(second))

  // A save that failed late may have replaced the file, which mustn't look like someone else's
  // work.
  files.save(third)
  Disk.restart(Sim.below(9))
  expect open("home").1 == third
}

test "a new file never replaces an earlier one" {
  files = open("home").0
  expect files.add_file("note", "txt", "one") == "note-1.txt"
  expect files.add_file("note", "txt", "two") == "note-2.txt"
  expect io.read_text("home/note-1.txt") == "one"
}

test "a power cut during a save leaves the old house or the new one" {
  (first, second) = (Plan.new(example.row_house()), sketches.lifelike(1).plan())
  var files = open("home").0
  files.save(first)
  Disk.power_loss_after = each(0..12)
  files.save(second) catch _ {}
  Disk.restart(each(0..10))

  found = open("home").1
  expect found == second or (found == first and not files.holds(second))
}

test "what someone else wrote is never replaced, however often the save is tried" {
  (first, second) = (Plan.new(example.row_house()), sketches.lifelike(1).plan())
  var files = open("home").0
  files.save(first)
  files.save(second)

  // The last of these is a backup that was put back.
  theirs: Text = each("", "shopping list", saved.encode(second) + " ", saved.encode(first))
  io.save("home/house.json", theirs)
  for _ in 0..3 {
    expect files.save(Plan.new(House.new())) fails Failure {
      message: "another program has changed house.json",
    }
  }

  expect io.read_text("home/house.json") == theirs
}

data Turn { copy_number: Int where 0 <= it < 3, plan_number: Int where 0 <= it < 3 }

// There are few plans, so that the copies often try to save the same one.
test "a copy can change the file exactly when it has what it last read or wrote" (
  turns: List<Turn>,
) {
  plans = List.filled_by(3, seed => sketches.lifelike(u32(seed)).plan())
  var first = open("home").0
  first.save(plans[0])

  var copies = [first, open("home").0, open("home").0], last_seen = [0, 0, 0], in_file = 0
  for turn in turns.first_items(20) {
    edit files = copies[turn.copy_number]
    if last_seen[turn.copy_number] == in_file or turn.plan_number == in_file {
      files.save(plans[turn.plan_number])
      in_file = turn.plan_number
      last_seen[turn.copy_number] = in_file
    } else {
      expect files.save(plans[turn.plan_number]) fails Failure { .. }
    }

    expect open("home").1 == plans[in_file]
  }
}

test "a file that can't be read isn't taken for an empty house" {
  var files = open("home").0
  files.save(Plan.new(example.row_house()))
  Fs.denied = ["home/house.json"]
  expect open("home") fails Failure { .. }
}

test "whatever the disk does, a plan that's found to be saved survives a power cut" {
  (first, second) = (Plan.new(example.row_house()), sketches.lifelike(1).plan())
  var files = open("home").0, is_saved = true
  files.save(first)
  simulate(() => {
    files.save(second) catch _ {}
    files.ensure_saved(second) catch _ { is_saved = false }
  })

  Disk.restart(Sim.below(9))
  found = open("home").1
  expect found == second or (found == first and not is_saved)
}
