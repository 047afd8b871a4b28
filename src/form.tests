import ./units { short }

// Returns the number that the field reads, or else why it's refused.
fn reading(field: Field, typed: Str) -> Text {
  filled = Form { title: "", entries: [Entry { field, typed }] }
  {
    match field {
      :temperature | :space_at | :outside | :ground | :neighbors =>
        short(filled.air_temperature(field))
      :volume => short(filled.volume())
      :air_changes => short(filled.air_changes())
      :recovery => "{filled.recovery()}"
      :wall_area | :window_area => short(filled.area(field))
      :wall_u | :window_u => short(filled.u_value(field))
      :watts => "{filled.watts()}"
      :exponent => short(filled.exponent())
      :coolest | :hottest => "{filled.water_temperature(field)}"
      :drop => "{filled.water_drop()}"
      :title | :beyond => panic("that field isn't a number")
    }
  } catch refusal {
    refusal.message
  }
}

// This goes past both ends of every field's range.
type Whole = Int where -100 <= it <= 110_000
type Thousands = Int where 1000 <= it <= 999_999

const number_fields = Field.all.filter(field => field is not :title | :beyond)

test "zeros after a point or a comma change no field's number, unless they could be thousands" (
  drawn: Whole,
) {
  for field in number_fields {
    for number in [2, drawn % 100, drawn] {
      plain = reading(field, "{number}")
      expect plain == "{number}" or (number != 2 and plain == invalid(field).message)

      for zeros in [1, 2, 3, 4, 30] {
        expected = if zeros == 3 and field is :watts | :volume {
          "{field.label}: leave out thousands separators."
        } else {
          plain
        }

        for mark in [".", ","] {
          expect reading(field, "{number}{mark}{"0".repeat(zeros)}") == expected
        }
      }
    }
  }
}

test "a rating or a volume with a thousands separator is never read as some other number" (
  number: Thousands,
) {
  field: Field = each(:watts, :volume)
  for (mark, rest) in [(".", ""), (",", ""), (".", ",0"), (",", ".5"), (".", " ")] {
    expect reading(field, "{number / 1000}{mark}{(number % 1000).zero_pad(3)}{rest}")
      == "{field.label}: leave out thousands separators."
  }
}

test "a whole number has nothing but zeros after its point or comma" {
  field: Field = each(:recovery, :watts, :coolest, :hottest, :drop)
  for typed in [
    "5,5", "5.01", "5.0001", "5.0.0", "5,0,", "5.", ".0", "5 ,0", "5. 0", "1e1", "5.0e0",
  ] {
    expect reading(field, typed) == invalid(field).message
  }
}
