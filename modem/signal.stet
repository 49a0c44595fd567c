// What travels on the wire.

// One complex baseband sample. The modem sends one for each symbol.
pub data Sample { i: i16, q: i16 }

pub const silence = Sample { i: 0, q: 0 }

// The root mean square of what's sent, on every grid. It's an eighth of a sample's range, which
// leaves room for the grid's corners and for echoes that add up.
pub const level = 4096
