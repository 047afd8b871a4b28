// A house as its owner describes it.
import ./units { AirChanges, AirTemperature, Percent, Volume }

// Identifies a room or another part of the house, whatever it's renamed to.
pub type Id = distinct Int

// The cold day that the house has to cope with.
pub data Conditions { outside: AirTemperature = -10 }

pub data Ventilation { air_changes: AirChanges, recovery: Percent = 0 }

pub data Room {
  id: Id,
  name: Text,
  temperature: AirTemperature,
  volume: Volume,
  ventilation: Ventilation,
}

pub type House { pub conditions: Conditions, pub readonly rooms: List<Room> }
  claim has_unique_ids(@rooms)

pub spec fn has_unique_ids(rooms: [Room]) -> Bool {
  every i in 0..rooms.size {
    every j in 0..rooms.size { i == j or rooms[i].id != rooms[j].id }
  }
}

pub fn House.new() -> House { House { conditions: Conditions {}, rooms: [] } }

// Replaces the room that has this id, or adds it if there's none.
pub fn House.put_room(edit self, take room: Room) {
  if @rooms.find_where(other => other.id == room.id) is some(at) {
    @rooms[at] = room
  } else {
    @rooms.push(room)
  }
}
