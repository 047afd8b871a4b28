// The comparison of the upgrades as a page of text, to keep or to hand to an installer.
import unicode
import unicode/wrapping
import ./comparison { Comparison }
import ./house { Conditions, House }
import ./plan { Plan }
import ./sheet { Sheet }
import ./units { degrees_text, watts_text }
import ./words

const legend_width = 80.0

pub fn comparison_text(current: Plan, compared: Comparison) -> Text {
  home = current.home
  as_it_stands = outcome_row(home, "As the house stands", "", compared.as_it_stands)
  var alone: List<List<Text>> = [as_it_stands], stacked: List<List<Text>> = [as_it_stands]
  for at, upgrade in current.upgrades {
    (name, change) = (words.part_text(home, upgrade), words.change_text(home, upgrade))
    trial = compared.trials[at]
    alone.push(outcome_row(home, name, change, trial.alone))
    if trial.stacked is some(result) { stacked.push(outcome_row(home, "+ {name}", change, result)) }
  }

  (before, after) = (compared.as_it_stands, compared.with_ticked())
  var sections: List<Text> = [
    introduction(home.conditions) + legend(home),
    "EACH UPGRADE ALONE\n{outcome_table(alone)}",
    "THE TICKED UPGRADES, ONE AFTER ANOTHER\n{outcome_table(stacked)}",
    "ROOM BY ROOM\n{room_table(home, before, after)}",
  ]
  if not home.is_all_heated() {
    sections.push("UNHEATED ROOMS\n{unheated_table(home, before, after)}")
  }

  sections.join("\n")
}

fn introduction(conditions: Conditions) -> Text {
  pump = conditions.pump
  """
    Room by Room Heat Sheet: a comparison of upgrades

    The cold day: {degrees_text(conditions.outside)} outside, the ground at {degrees_text(conditions.ground)}, the neighbors at {degrees_text(conditions.neighbors)}.
    The pump: water from {pump.coolest} to {pump.hottest} °C, which returns {pump.drop} °C cooler.

    """
}

fn legend(home: House) -> Text {
  paragraph = """
    "Water" is the lowest whole degree that keeps {words.every_room_text(home)} warm.
    Where the pump can't make that, it says "none", and then what the coldest room would need.
    """
  lines =
    wrapping.at_spaces(paragraph.replace("\n", " "), legend_width, word => F64(word.char_count()))
  lines.join("\n") + "\n"
}

fn outcome_row(home: House, name: Str, change: Str, result: Sheet) -> List<Text> {
  [
    name,
    change,
    words.answer_text(result),
    watts_text(result.loss),
    words.limits_text(home, result),
  ]
}

fn outcome_table(rows: [List<Text>]) -> Text {
  var lines: List<List<Text>> = [["Upgrade", "Change", "Water", "House loses", "Held up by"]]
  lines.extend(rows)
  unicode.format_table(lines, [:left, :left, :right, :right, :left])
}

fn room_table(home: House, before: Sheet, after: Sheet) -> Text {
  var lines: List<List<Text>> = [
    ["Room", "Kept at", "Loses now", "Needs now", "Loses after", "Needs after"],
  ]
  for at, room in home.rooms {
    kept_at = room.temperature else continue
    lines.push([
      room.name,
      degrees_text(kept_at),
      watts_text(before.rows[at].loss),
      words.needs_text(before.rows[at]),
      watts_text(after.rows[at].loss),
      words.needs_text(after.rows[at]),
    ])
  }

  unicode.format_table(lines, [:left, :right, :right, :right, :right, :right])
}

fn unheated_table(home: House, before: Sheet, after: Sheet) -> Text {
  var lines: List<List<Text>> = [["Room", "Temperature now", "Temperature after"]]
  for room in home.rooms {
    if room.is_heated() { continue }
    lines.push([
      room.name,
      words.temperature_text(before.settled.inside(room)),
      words.temperature_text(after.settled.inside(room)),
    ])
  }

  unicode.format_table(lines, [:left, :right, :right])
}
