import ./sketches

fn Editor.with_typed(take self, field: Field, typed: Str) -> Editor {
  for edit found in @form.entries {
    if found.field == field { found.typed = typed }
  }

  self
}

test "a part's form changes just what's typed, from whichever room it's opened" (seed: u32) {
  before = each(sketches.lifelike(seed), sketches.partly_unheated(seed)).plan()
  for room in before.home.rooms {
    for part in parts.parts_of(before.home, room) {
      opened = edit_part(before.home, room, part)
      expect opened.applied_to(before) == before

      var expected = copy before.home
      expected.set_u_value(part.id(room), 7)
      field: Field = if part is :window(_, _) { :window_u } else { :wall_u }
      expect opened.with_typed(field, "7").applied_to(before).home == expected
    }
  }
}

test "a wall faces what's chosen for it, from whichever room it's opened" (seed: u32) {
  before = sketches.lifelike(seed).plan()
  for room in before.home.rooms {
    for wall in before.home.surfaces {
      if wall.seen_from(room.id) is none { continue }
      var opened = edit_part(before.home, room, :surface(wall))
      for _ in 0..opened.form.choices.size {
        opened.form.step_choice(1)
        expect opened.applied_to(before).home.surface(wall.id).seen_from(room.id)
          == opened.form.choices[opened.form.chosen].beyond
      }
    }
  }
}

test "trying a window gives the house that entering it would, or both are refused" (seed: u32) {
  before = Plan.new(each(sketches.lifelike(seed), sketches.partly_unheated(seed)).plan().home)
  area = each("0,1", "2 x 2.5")
  for room in before.home.rooms {
    for part in parts.parts_of(before.home, room) {
      if part is not :window(_, _) { continue }
      forms = [new_upgrade(before, room, part), edit_part(before.home, room, part)]
      houses = forms.map(opened => {
        filled = opened.with_typed(:window_u, "7").with_typed(:window_area, area)
        some(filled.applied_to(before).tried()) catch _ { none }
      })

      expect houses[0] == houses[1]
    }
  }
}
