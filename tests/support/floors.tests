// The floors that the tests share, each with a toy placed on it. Heights are in millimeters.
//
// A square has room to steer, and a lane is just wide enough to walk straight along.
import random
import windup { Vector, mm }
import ./rig { Rig }

// This is in column 10 and row 20, so most of the square is ahead.
pub const square_start = Vector { x: 420 * mm, y: 820 * mm }

// A floor of 40 by 40 blocks.
pub fn square_rig(height_of: fn(Int, Int) -> Int, heading: Int = 0) -> Rig {
  Rig(40, 40, square_start, height_of, heading)
}

pub fn level_square_rig(heading: Int = 0) -> Rig { square_rig((_, _) => 0, heading) }

// The same level square, with the toy in the middle, so that it has as much room behind as ahead.
pub fn centered_square_rig() -> Rig {
  Rig(40, 40, Vector { x: 800 * mm, y: 800 * mm }, (_, _) => 0)
}

// A level floor of 7 by 7 blocks, with the toy in the middle unless a place is given.
pub fn small_square_rig(
  place: Vector = Vector { x: 140 * mm, y: 140 * mm },
  heading: Int = 0,
) -> Rig {
  Rig(7, 7, place, (_, _) => 0, heading)
}

// A square that's at another height from column 16 on.
pub fn ledge_rig(height: Int) -> Rig {
  square_rig((column, _) => if column >= 16 { height } else { 0 })
}

pub fn cliff_rig() -> Rig { ledge_rig(-500) }

// A square with a post that passes between the legs, and is just too tall for the body.
pub fn post_rig() -> Rig {
  square_rig((column, row) => if (column, row) == (15, 20) { 61 } else { 0 })
}

// A square whose heights differ by up to the roughness, with pits and posts among them. Only the
// place where the walker starts is level.
pub fn cluttered_rig(seed: Int, roughness: Int, hazard_percent: Int, heading: Int = 0) -> Rig {
  var rng = random.new(seed)
  square_rig((column, row) => {
    if 7 <= column <= 13 and 17 <= row <= 23 { return 0 }
    if rng.below(100) < hazard_percent {
      return if rng.below(4) == 0 { 500 } else { -500 }
    }

    rng.below(roughness + 1) - roughness / 2
  }, heading)
}

// Generated seeds are often small, and as headings they'd all be within a degree of 0. So this
// spreads them out, by a prime that's about 8 degrees. It can wrap, since any Int is a heading.
pub fn heading_for(seed: Int) -> Int { seed *% 7919 }

// This is in column 3, and in the middle of the lane's width.
pub const lane_start = Vector { x: 120 * mm, y: 140 * mm }

// A floor of 7 rows.
pub fn lane_rig(columns: Int, height_of: fn(Int, Int) -> Int) -> Rig {
  Rig(columns, 7, lane_start, height_of)
}

pub fn level_lane_rig(columns: Int) -> Rig { lane_rig(columns, (_, _) => 0) }

pub fn step_up_rig() -> Rig {
  lane_rig(24, (column, _) => if column >= 8 { 25 } else { 0 })
}

// A lane with a trench that's too wide to cross.
pub fn trench_rig(place: Vector = lane_start) -> Rig {
  Rig(40, 7, place, (column, _) => trench_depth(column))
}

pub fn trench_depth(column: Int) -> Int {
  if 12 <= column <= 16 { -500 } else { 0 }
}
