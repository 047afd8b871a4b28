// Small parts of houses, for the tests of other modules.
import ./house { Id, Room, Ventilation }
import ./units { AirChanges, AirTemperature }

// A room of 50 m³.
pub fn room(id: Id, name: Str, temperature: AirTemperature, air_changes: AirChanges = 0) -> Room {
  Room { id, name, temperature, volume: 50, ventilation: Ventilation { air_changes } }
}
