// The scanning standard, which is all that the camera and the receiver agree on in advance.

// A disc's turn is divided into one line for each hole, and each line into this many steps.
pub const steps_per_line = 128

// Each line begins with this many steps of sync pulse. The first line of a picture is black there
// instead, and that missing pulse marks the picture's start.
pub const sync_steps = 8

// Time passes in ticks. A disc at exactly its rated speed moves one step in each.
pub const ticks_per_line = steps_per_line

// A beat is the time that a line takes at that speed. Motors only change speed between beats.
pub type Tick = Int where 0 <= it < ticks_per_line
pub type Ticks = Int where 0 <= it <= ticks_per_line

// The signal's levels. A sync pulse is blacker than black, so no picture can imitate one.
pub const sync_level: u8 = 0
pub const black_level: u8 = 63
pub const white_level: u8 = 255

// With fewer than three holes, there's no ordinary gap between pulses to tell the long one from.
pub const min_holes = 3
pub const max_holes = 1000

pub type HoleCount = Int where min_holes <= it <= max_holes

// Angles are integers, in which a line has this length. Speeds are such angles per tick.
pub const line_bits = 24
pub const line_length = 1 << line_bits
pub const step_length = line_length / steps_per_line
pub const rated_speed = step_length

// The angle that a sync pulse lasts for, which is the width of a timing hole.
pub const sync_length = sync_steps * step_length

// The power sent to a motor, given as the speed that a perfect motor would reach with it.
pub const max_drive = 2 * rated_speed

pub type Drive = Int where 0 <= it <= max_drive
