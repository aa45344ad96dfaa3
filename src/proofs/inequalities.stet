// General facts about squares, disks and dot products. None is about the toy.
part of rules

proof fn square_is_bounded(number: Int, limit: Int) {
  require number.abs() <= limit
  claim 0 <= number * number <= limit * limit
}

pub proof fn disk_is_in_square(x: Int, y: Int, radius: Int) {
  require radius >= 0
  claim if squared(x, y) <= radius * radius { x.abs() <= radius and y.abs() <= radius }
}

// The Cauchy-Schwarz inequality: a dot product is at most the product of two lengths.
proof fn dot_is_bounded(a: Place, b: Place, a_length: Int, b_length: Int) {
  require a_length >= 0, squared(a.x, a.y) <= a_length * a_length
  require b_length >= 0, squared(b.x, b.y) <= b_length * b_length
  claim -a_length * b_length <= a.x * b.x + a.y * b.y <= a_length * b_length

  (dot, cross) = (a.x * b.x + a.y * b.y, a.x * b.y - a.y * b.x)

  // Lagrange's identity.
  prove squared(dot, cross) == squared(a.x, a.y) * squared(b.x, b.y)

  // So the dot and the cross product lie in a disk, whose radius is the product of the lengths.
  product_is_bounded(squared(a.x, a.y), squared(b.x, b.y), a_length * a_length, b_length * b_length)
  disk_is_in_square(dot, cross, a_length * b_length)
}

// If both ends of a line of equal paces are in a disk, so is the place that's one pace from the
// end.
proof fn disk_is_convex(end: Place, pace: Place, paces: Int, radius: Int) {
  require paces >= 1, squared(end.x, end.y) <= radius * radius
  require squared(end.x - paces * pace.x, end.y - paces * pace.y) <= radius * radius
  claim squared(end.x - pace.x, end.y - pace.y) <= radius * radius

  prove paces * squared(end.x - pace.x, end.y - pace.y)
      + paces * (paces - 1) * squared(pace.x, pace.y)
    == (paces - 1) * squared(end.x, end.y) + squared(end.x - paces * pace.x, end.y - paces * pace.y)
}
