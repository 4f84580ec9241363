// The border's measurements, in the board's units. They're the same on every board.
import ./reef { sea_width, stretch_length }

// One unit on the board is this many millimeters of seabed, except along a long side's shore.
pub const scale = 10
pub const stretch_width = stretch_length / scale

// These run from the center of a corner to the shore, the sea's far edge and the board's edge.
pub const corner_radius = 800
pub const sea_radius = corner_radius + sea_width / scale
pub const border_depth = sea_radius + frame_width
const frame_width = 220

// The room for the words reaches this far past the center of each corner. The shore comes nearest
// at the middle of a corner, where it's 565 past the center each way, which leaves the clearance.
pub const room_margin = 450

// No part of the seabed comes this near to the room for the words.
pub const clearance = 100

// A straight line that's drawn for one stride cuts a corner a little, but keeps this far from it.
pub const line_clearance = 90
