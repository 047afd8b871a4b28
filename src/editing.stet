// The form for each thing in a house, and what filling it in does to the house.
import unicode
import ./form { Entry, Field, Form, Refusal }
import ./house { Conditions, House, Id, Pump, Room, Ventilation }
import ./units { short }

// What a form is about. Something new already has its id.
pub type Subject = conditions | room(Id)

pub data Editor { subject: Subject, form: Form, refusal: Refusal? = none }

fn entry(field: Field, current: Str = "") -> Entry { Entry { field, current } }

fn editor(subject: Subject, title: Str, entries: [Entry]) -> Editor {
  Editor { subject, form: Form { title, entries } }
}

pub fn edit_conditions(conditions: Conditions) -> Editor {
  editor(:conditions, "The cold day and the pump", [
    entry(:outside, short(conditions.outside)),
    entry(:ground, short(conditions.ground)),
    entry(:neighbors, short(conditions.neighbors)),
    entry(:coolest, "{conditions.pump.coolest}"),
    entry(:hottest, "{conditions.pump.hottest}"),
    entry(:drop, "{conditions.pump.drop}"),
  ])
}

pub fn new_room(id: Id) -> Editor {
  entries = [entry(:title), entry(:temperature, "20"), entry(:volume)]
  editor(:room(id), "New room", entries[..] + ventilation_entries(Ventilation { air_changes: 0.5 }))
}

pub fn edit_room(room: Room) -> Editor {
  entries = [
    entry(:title, room.name),
    entry(:temperature, short(room.temperature)),
    entry(:volume, short(room.volume)),
  ]
  editor(:room(room.id), "Edit the room", entries[..] + ventilation_entries(room.ventilation))
}

fn ventilation_entries(ventilation: Ventilation) -> List<Entry> {
  [entry(:air_changes, short(ventilation.air_changes)), entry(:recovery, "{ventilation.recovery}")]
}

// Returns the house as it would be with this form accepted. Fields are read from the top down, so a
// refusal is for the first one that needs attention.
pub fn Editor.applied_to(self, take home: House) -> House {
  match @subject {
    :conditions => home.conditions = read_conditions(@form)
    :room(id) => home.put_room(read_room(@form, home, id))
  }

  home
}

fn read_conditions(filled: Form) -> Conditions {
  outside = filled.air_temperature(:outside)
  ground = filled.air_temperature(:ground)
  neighbors = filled.air_temperature(:neighbors)
  coolest = filled.water_temperature(:coolest)
  hottest = filled.water_temperature(:hottest)
  if hottest < coolest {
    fail Refusal { field: :hottest, message: "The hottest water can't be below the coolest." }
  }

  Conditions {
    outside,
    ground,
    neighbors,
    pump: Pump { coolest, hottest, drop: filled.water_drop() },
  }
}

fn read_room(filled: Form, home: House, id: Id) -> Room {
  name = filled.name()

  // Otherwise the answer wouldn't say which of them is the limit.
  if home.rooms.any(
    other => other.id != id and unicode.name_key(other.name) == unicode.name_key(name)
  ) {
    fail Refusal { field: :title, message: "Another room has that name." }
  }

  Room {
    id,
    name,
    temperature: filled.air_temperature(:temperature),
    volume: filled.volume(),
    ventilation: read_ventilation(filled),
    radiators: home.rooms.first_where(room => room.id == id)?.radiators else [],
  }
}

fn read_ventilation(filled: Form) -> Ventilation {
  Ventilation { air_changes: filled.air_changes(), recovery: filled.recovery() }
}
