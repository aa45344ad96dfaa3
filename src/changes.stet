// A new height for one block. The toy can ask what a change would do before it's made, so one
// that's refused never touches the floor, or copies it.
part of blocks

pub data Change { column: Int, row: Int, height: i32 }

// Only the first two are about the floor. The rest keep the toy safe.
pub type ChangeError =
  | no_such_block
  | height_out_of_range
  | body_in_the_way
  | foot_in_the_way
  | under_a_foot
  | strands_a_foot

ChangeError is Shown {
  fn text(self) -> Text {
    match self {
      :no_such_block => "that block isn't on the floor"
      :height_out_of_range => "that height doesn't fit in 32 bits"
      :body_in_the_way => "the body would be inside the block"
      :foot_in_the_way => "a lifted foot would be inside the block"
      :under_a_foot => "a foot is planted on the block"
      :strands_a_foot => "a lifted foot could be left with nowhere to come down"
    }
  }
}

pub spec fn Change.is_on(self, floor: Floor) -> Bool {
  0 <= @column < floor.columns and 0 <= @row < floor.rows
}

// The floor as it would be after the change.
pub spec fn Change.made_to(self, floor: Floor) -> Floor {
  opaque

  require @is_on(floor)
  claim result.columns == floor.columns and result.rows == floor.rows
  claim every column: Int {
    every row: Int {
      result.block_height(column, row)
        == if column == @column and row == @row {
          Int(@height)
        } else {
          floor.block_height(column, row)
        }
    }
  }

  var heights = copy floor.heights.value
  heights[@row * floor.columns + @column] = @height
  Floor { ..floor, heights: Frozen.of(heights) }
}

// This copies the heights first if another floor shares them.
pub fn Change.apply(self, edit floor: Floor) {
  proved require @is_on(floor)
  claim identical(floor, @made_to(old floor))
  claim never panics

  index = @row * floor.columns + @column
  floor.heights.edit_value(heights => { heights[index] = @height })
}

// What a floor's `height_at` would be after the change.
pub fn Change.height_at(self, floor: Floor, place: Vector) -> Int? {
  proved require @is_on(floor)
  claim result == @made_to(floor).height_at(place)
  claim every z: Int {
    is_open(@made_to(floor), place.x, place.y, z) == not (result is some(top) and top > z)
  }

  claim never panics

  // The floor's own `is_clear` has the second claim, so it's enough to agree with that.
  prove every z: Int {
    is_open(@made_to(floor), place.x, place.y, z) == is_clear(@made_to(floor), place.at_height(z))
  }

  is_changed = place.x.floor_div(block_size) == @column and place.y.floor_div(block_size) == @row
  if is_changed { Int(@height) } else { floor.height_at(place) }
}

// Whether a level disk would be inside the block.
pub fn Change.meets_disk(self, center: Point, radius: Size) -> Bool {
  spec disk = Disk { x: center.x, y: center.y, z: center.z, radius }

  proved require is_in_range(body_at(center, 0)) and @is_in_range()
  claim every floor: Floor {
    if @is_on(floor) {
      result == not misses_block(@made_to(floor), disk, @column, @row)
    }
  }

  claim never panics

  gap = Vector { x: gap_to_block(center.x, @column), y: gap_to_block(center.y, @row) }
  @height > center.z and gap.is_within(radius)
}

// The middle of the block's top, as it's seen from above.
pub fn Change.middle(self) -> Vector {
  proved require @is_in_range()

  Vector { x: @column * block_size + block_size / 2, y: @row * block_size + block_size / 2 }
}

spec fn Change.is_in_range(self) -> Bool { 0 <= @column < 1 << 47 and 0 <= @row < 1 << 47 }
