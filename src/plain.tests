// Slow and obvious versions of the geometry, which share no code with the package.
import ./geometry { Point }

// The feet fail to surround the center exactly if they're all on one side of a line through it.
// Such a line can be turned until it meets a foot, so those are the only lines to try.
pub fn is_surrounded(feet: [Point], center: Point) -> Bool {
  feet.size >= 3 and feet.all(a => {
    sides = feet.map(b => (a.x - center.x) * (b.y - center.y) - (a.y - center.y) * (b.x - center.x))
    sides.any(side => side > 0) and sides.any(side => side < 0)
  })
}

pub fn distance(a: Point, b: Point) -> F64 {
  F64((a.x - b.x).pow(2) + (a.y - b.y).pow(2) + (a.z - b.z).pow(2)).sqrt()
}
