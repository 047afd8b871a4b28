// Names for the ids of the example's parts, for the tests of other modules. A room's own id also
// stands for its ventilation.
import ./parts

pub const front_radiator: Id = 11
pub const back_radiator: Id = 12
pub const towel_radiator: Id = 17
pub const front_wall: Id = 21
pub const living_floor: Id = 23
pub const living_party_wall: Id = 24
pub const study_wall: Id = 41
pub const front_window: Id = 51
pub const garden_doors: Id = 52
pub const front_door: Id = 54
pub const bedroom_window: Id = 55

fn name_of(id: Id) -> Text {
  (owner, part) = parts.locate(row_house(), id) else panic("that id isn't in the example")
  "{owner.name}: {part.name()}"
}

test name_of {
  front_radiator    => "Living room: Front radiator"
  back_radiator     => "Living room: Back radiator"
  towel_radiator    => "Bathroom: Towel radiator"
  front_wall        => "Living room: Front wall"
  living_floor      => "Living room: Floor"
  living_party_wall => "Living room: Party wall"
  study_wall        => "Bathroom: Study wall"
  front_window      => "Living room: Front window"
  garden_doors      => "Living room: Garden doors"
  front_door        => "Hall: Front door"
  bedroom_window    => "Bedroom: Bedroom window"
}
