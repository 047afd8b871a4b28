import sim
import system { FakeDisk }
import ./example

with Fs, Disk, FileInfo, FileControl = FakeDisk.new()

test "whatever the disk does, the file holds a whole house, and the next save works" {
  first = Plan.new(example.row_house())
  var second = copy first
  second.put_upgrade(0, plan.Upgrade { part: 51, change: :u_value(1.2) })
  var third = copy second
  third.toggle_upgrade(0)

  var files = open("home").0
  files.save(first)
  simulate(() => {
    files.save(second) catch _ {}
  })

  found = open("home").1
  expect found == second or (found == first and not files.holds(second))

  // A save that failed late may have replaced the file, which mustn't look like someone else's
  // work.
  files.save(third)
  Disk.restart(Sim.below(9))
  expect open("home").1 == third
}

test "a new file never replaces an earlier one" {
  files = open("home").0
  expect files.add_file("note", "txt", "one") == "note-1.txt"
  expect files.add_file("note", "txt", "two") == "note-2.txt"
  expect io.read_text("home/note-1.txt") == "one"
}
