import random { Rng }
import ./saved
import ./sketches

pub fn filled_in(take opened: Editor, values: [(Field, Text)]) -> Editor {
  for (field, typed) in values {
    for edit found in opened.form.entries {
      if found.field == field { found.typed = typed }
    }
  }

  opened
}

test "a part's form changes just what's typed, from whichever room it's opened" (seed: u32) {
  before = each(sketches.lifelike(seed), sketches.partly_unheated(seed)).plan()
  for room in before.home.rooms {
    for part in parts.parts_of(before.home, room) {
      opened = edit_part(before.home, room, part)
      expect opened.applied_to(before) == before

      var expected = copy before.home
      expected.set_u_value(part.id(room), 7)
      field: Field = if part is :window(_, _) { :window_u } else { :wall_u }
      expect filled_in(opened, [(field, "7")]).applied_to(before).home == expected
    }
  }
}

test "a wall faces what's chosen for it, from whichever room it's opened" (seed: u32) {
  before = sketches.lifelike(seed).plan()
  for room in before.home.rooms {
    for wall in before.home.surfaces {
      if wall.seen_from(room.id) is none { continue }
      var opened = edit_part(before.home, room, :surface(wall))
      for _ in 0..opened.form.choices.size {
        opened.form.step_choice(1)
        expect opened.applied_to(before).home.surface(wall.id).seen_from(room.id)
          == opened.form.choices[opened.form.chosen].beyond
      }
    }
  }
}

test "trying a window gives the house that entering it would, or both are refused" (seed: u32) {
  before = Plan.new(each(sketches.lifelike(seed), sketches.partly_unheated(seed)).plan().home)
  area = each("0,1", "2 x 2.5")
  for room in before.home.rooms {
    for part in parts.parts_of(before.home, room) {
      if part is not :window(_, _) { continue }
      forms = [new_upgrade(before, room, part), edit_part(before.home, room, part)]
      houses = forms.map(opened => {
        filled = filled_in(opened, [(:window_u, "7"), (:window_area, area)])
        some(filled.applied_to(before).tried()) catch _ { none }
      })

      expect houses[0] == houses[1]
    }
  }
}

// Returns an allowed value, other than the one that the form shows. Any wall has space for it.
fn other_value(shown: Entry, edit rng: Rng) -> Text {
  start = match shown.field {
    :window_area => "0.1"
    :exponent => "1."
    else => "1"
  }

  values = List.filled_by(9, at => "{start}{at + 1}").filter(value => value != shown.current)
  values[rng.below(values.size)]
}

fn part_form(current: Plan, id: Id) -> Editor {
  (room, part) = parts.locate(current.home, id) else panic("that id is in the house")
  edit_part(current.home, room, part)
}

test "an upgrade changes only what was changed in its form, however its part is corrected" (
  seed: u32,
) {
  before = Plan.new(sketches.lifelike(seed).plan().home)
  var rng = random.new(seed)
  for id in before.home.ids() {
    (room, part) = parts.locate(before.home, id) else panic("that id is in the house")
    opened = new_upgrade(before, room, part)

    // Each value is changed, typed again as it is, or left alone.
    var trial = copy opened, changes = List<(Field, Text)>()
    for shown in opened.form.entries {
      typed: Text = [other_value(shown, edit rng), shown.current, ""][rng.below(3)]
      trial = filled_in(trial, [(shown.field, typed)])
      if typed != shown.current and typed != "" { changes.push((shown.field, typed)) }
    }

    if changes.is_empty() {
      expect trial.applied_to(before) fails Refusal { .. }
      continue
    }

    reopened = saved.decode(saved.encode(trial.applied_to(before)))
    corrections = opened.form.entries.map(shown => (shown.field, other_value(shown, edit rng)))
    corrected = filled_in(part_form(reopened, id), corrections).applied_to(reopened)
    entered = filled_in(part_form(corrected, id), changes).applied_to(corrected)
    expect corrected.tried() == entered.home

    // The upgrade's form shows those same values.
    for shown in edit_upgrade(corrected, 0).form.entries {
      expect part_form(entered, id).form.entries.has(shown)
    }
  }
}
