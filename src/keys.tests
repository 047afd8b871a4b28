// What a terminal sends for each key, and the sequences that tests of several subjects type.

pub const up = "\x1b[A"
pub const down = "\x1b[B"
pub const right = "\x1b[C"
pub const left = "\x1b[D"
pub const top = "\x1b[H"
pub const end = "\x1b[F"
pub const escape = "\x1b"
pub const backspace = "\x7f"
pub const delete = "\x1b[3~"
pub const ctrl_c = "\x03"

// These start on the example's table of rooms, and end on a room's page.
pub const better_glass = "\r{down}t1.2\r"
pub const two_upgrades = "{better_glass}{left}{end}t2000\r"
pub const wider_doors = "\r{down}{down}{down}t\t3 x 2,3\r"
pub const select_back_radiator = "\r{end}"

// This ends on the upgrades page.
pub const wider_better_doors = "{wider_doors}ve1.2\r"

// These stay on the example's table of rooms, with the hall selected. The second needs it to be.
pub const unheated_hall = "{down}{down}e\tunheated\r"
pub const better_door = "\r{down}{down}{down}t1\r{escape}"

// From an empty house, a wall of 10 m² with windows A, B and C of 2 m² each. A ends up selected.
pub const three_windows = "aStudy\t\t50\r\rw\t\t10\t1\rgA\t2\t3\rgB\t2\t3\rgC\t2\t3\r{up}{up}"
