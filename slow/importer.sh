#!/bin/sh
# Adds the package to a new project, and proves there that making a floor, placing a walker,
# winding it, changing a block and ticking never panic, as README.md says a user can. An importer's
# proof reads the helpers afresh, so it can fail while the package's own proofs pass. Run this from
# the package's folder.
set -eu

package=$PWD
project=$(mktemp -d)
trap 'rm -rf "$project"' EXIT
cd "$project"

stet new . tool empty
stet add "$package" toys/windup
cat > src/main.stet <<'END'
import toys/windup { Command, Floor, Frame, Vector, Walker }

fn place_walker(columns: Int, heights: [Int], place: Vector, heading: Int) -> Walker {
  claim never panics

  Walker(Floor(columns, heights), place, heading)
}

fn rewind(edit walker: Walker, size: Int, amount: Int) -> Int {
  claim never panics

  walker.remove_spring()
  walker.fit_spring(size)
  walker.wind(amount)
}

fn reshape(edit walker: Walker, column: Int, row: Int, height: Int) -> Int {
  claim never panics

  walker.set_block_height(column, row, height)
}

fn drive(edit walker: Walker, command: Command) -> Frame {
  claim never panics

  walker.tick(command)
}

fn main() {
  var walker = place_walker(7, List.filled(49, 0), Vector { x: 140_000, y: 140_000 }, 0)
  _ = rewind(edit walker, 500_000, 1)
  _ = reshape(edit walker, 0, 0, 1)
  Console.print(drive(edit walker, Command { speed: 100 }).gait.name)
}
END
stet prove --thorough
