import ./sheet { assess }
import ./sketches
import ./units { whole_watts }

// Each line is rounded by itself, as is the total, so each may be out by half a watt.
fn adds_up_to(lines: [List<Text>], column: Size, total: Microwatts) -> Bool {
  watts = lines.filter_map(texts => texts[column].trim_suffix(" W").to_int())
  2 * (watts.sum() - whole_watts(total)).abs() <= watts.size + 1
}

test "a room's parts add up to its loss and its output" (seed: u32) {
  home = each(sketches.lifelike(seed), sketches.partly_unheated(seed)).plan().tried()
  result = assess(home)
  for at, room in home.rooms {
    lines = parts_of(home, room)
      .map(part => cell_texts(home, result.settled, room, part, result.shown_water(home)))
    expect adds_up_to(lines, 4, result.rows[at].loss)
    expect adds_up_to(lines, 5, result.rows[at].output)
  }
}
