// Things that a caller might do in the middle of a walk, drawn at random.
import random
import windup { Command, Point, Walker, mm }
import ./ground { block_of, gap_to }
import ./rig { Rig }

pub fn any_command(edit rng: random.Rng) -> Command {
  if rng.below(10) == 0 { return Command {} }
  Command { speed: rng.below(131) - 30, turn: rng.below(121) - 60 }
}

// Fits, winds or takes out a small spring, and checks what's then left in it.
pub fn tamper_with_spring(edit walker: Walker, edit rng: random.Rng) {
  match rng.below(8) {
    0 => walker.remove_spring()
    1 | 2 => {
      size = 500_000 + rng.below(1_000_000)
      walker.fit_spring(size)
      expect walker.spring?.size == size and walker.spring?.left == size
    }
    else => if walker.spring is some(before) {
      amount = rng.below(1 << rng.below(22))
      added = walker.wind(amount)
      expect added == min(amount, before.size - before.left)
      expect walker.spring?.size == before.size and walker.spring?.left == before.left + added
    }
  }
}

// Tries a new height for a block at or beside the body or a foot, and returns whether it was taken.
// The rig checks that a change is safe, and this checks that a refusal has its reason.
pub fn tamper_with_floor(edit rig: Rig, edit rng: random.Rng) -> Bool {
  frame = rig.latest()
  near = if rng.below(8) == 0 { frame.center } else { frame.joints[rng.below(6)].foot }
  (column, row) = block_of(Point {
    ..near,
    x: near.x + rng.below(80 * mm) - 40 * mm,
    y: near.y + rng.below(80 * mm) - 40 * mm,
  })

  height = match rng.below(8) {
    0 => -500 * mm
    1 => 500 * mm
    2 => near.z + rng.below(3) - 1
    else => frame.center.z - rng.below(120 * mm)
  }

  _ = rig.set_block(column, row, height) catch reason {
    feet = frame.joints.map(joints => joints.foot)
    lifted = feet.filter(foot => not frame.footprints.has(foot))
    expect match reason {
      :no_such_block => not (0 <= column < 40 and 0 <= row < 40)
      :height_out_of_range => false
      :body_in_the_way => height > frame.center.z and gap_to(frame.center, column, row) <= 60_000.0
      :foot_in_the_way => lifted.any(foot => block_of(foot) == (column, row) and foot.z < height)
      :under_a_foot => feet.any(foot => block_of(foot) == (column, row) and not lifted.has(foot))
      // A foot is only stranded by a block near it that it couldn't stand on.
      :strands_a_foot => lifted.any(foot => gap_to(foot, column, row) <= 85_000.0)
        and not (15 * mm <= frame.center.z - height <= 105 * mm)
    }

    return false
  }

  true
}
