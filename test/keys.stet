// The keys that the tests in src/ and the script here type. Keys count seats and routes from 1, as
// the screen does.

pub const up = "\x1b[A"
pub const down = "\x1b[B"
pub const right = "\x1b[C"
pub const left = "\x1b[D"
pub const home = "\x1b[H"
pub const end = "\x1b[F"
pub const escape = "\x1b"
pub const backspace = "\x7f"
pub const ctrl_c = "\x03"
pub const ctrl_h = "\x08"
pub const ctrl_z = "\x1a"

// Goes from the first route in the menu to riding this one.
pub fn to_route(number: Size) -> Text { down.repeat(number - 1) + "\r" }

// Wins Last Bus Home, the longest ride. At each stop, one Enter skips and another drives on.
pub const last_bus_win = "563\r\r75\r\r13\r\r3\r\r"

// Starts a reshuffle on Last Bus Home whose last step is Dev's move, and five "stays put" lines
// arrive with that.
pub const to_crowded_stop = "123\r\r34\r\r14\r\r3"
