// A simulated six-legged toy that walks across a floor of blocks.

pub module

import ./src/blocks
import ./src/body
import ./src/gait
import ./src/geometry
import ./src/limb
import ./src/support

// Lengths are in micrometers, and angles in thousandths of a degree, so write `25 * mm` and
// `90 * degree`.
pub const mm = geometry.mm
pub const degree = geometry.degree

// The width of each square block.
pub const block_size = blocks.block_size

pub type Vector = geometry.Vector
pub type Point = geometry.Point
pub type Floor = blocks.Floor
pub type FloorError = blocks.FloorError
pub type Leg = body.Leg
pub type Footprints = support.Footprints
pub type Gait = gait.Gait
pub type Activity = limb.Activity
