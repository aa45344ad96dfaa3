// Draws a walk: the course with footprints and a few poses, and below it, a chart of each leg.
import markup
import windup { Activity, Floor, Frame, Gait, Leg, Point, block_size, body_radius, mm }

const width = 2060
const height = 700
const pose_spacing = 390 * mm

const chart_left = 160
const chart_top = 410
const chart_width = 1860
const row_height = 30

table gait_color(gait: Gait) -> Str {
  :tripod => "#bfe3a8"
  :ripple => "#6bb36b"
  :wave   => "#2b6e46"
}

table activity_color(activity: Activity) -> Str {
  :planted or :touching_down => "#3d5a6c"
  :swinging                  => "#e9e4d8"
  :lifting_higher            => "#f08a24"
  :feeling_lower             => "#35b5e0"
}

pub fn draw(floor: Floor, frames: [Frame]) -> Html {
  """
    <svg xmlns="http://www.w3.org/2000/svg" width="{width}" height="{height}" viewBox="0 0 {width} {height}"
      font-family="sans-serif" font-size="20">
    <rect width="{width}" height="{height}" fill="#fffdf8"/>
    {blocks(floor, frames)}
    {poses(frames)}
    {chart(frames)}
    {legend(frames)}
    </svg>
    """
}

// The view is from the toy's right, and above. A millimeter along x is a pixel.
fn screen_x(point: Point) -> Int { 40 + (point.x + point.y * 2 / 5) / mm }
fn screen_y(point: Point) -> Int { 350 - (point.y * 3 / 5 + point.z) / mm }

fn coordinates(points: [Point]) -> Text {
  points.map(point => "{screen_x(point)},{screen_y(point)}").join(" ")
}

fn face(corners: [Point], fill: Str) -> Html {
  "<polygon points='{coordinates(corners)}' fill='{fill}' stroke='#b89f74'/>"
}

fn disk(center: Point, radius: Int, fill: Str) -> Html {
  (x, y) = (screen_x(center), screen_y(center))
  "<ellipse cx='{x}' cy='{y}' rx='{radius / mm}' ry='{radius * 3 / 5 / mm}' fill='{fill}'/>"
}

fn label(x: Int, y: Int, text: Str) -> Html { "<text x='{x}' y='{y}' fill='#333'>{text}</text>" }

// These are drawn from back to front, so that near blocks hide far ones and their footprints.
fn blocks(floor: Floor, frames: [Frame]) -> List<Html> {
  footprints = Set.of(frames.flat_map(frame => frame.footprints.filter_map(print => print)))
  var shapes = List<Html>()
  for row in reverse 0..floor.rows {
    for column in 0..floor.columns {
      top = floor.block_height(column, row) else panic("the block is on the floor")
      shapes.extend(block(Point { x: column * block_size, y: row * block_size, z: top }))
      for print in footprints {
        if (print.x / block_size, print.y / block_size) == (column, row) {
          shapes.push(disk(print, 5 * mm, "#8a6d3b"))
        }
      }
    }
  }

  shapes
}

// A block whose top is below the base is left out, so that it shows as a gap.
fn block(near_left: Point) -> List<Html> {
  base = -20 * mm
  if near_left.z < base { return [] }

  near_right = Point { ..near_left, x: near_left.x + block_size }
  far_right = Point { ..near_right, y: near_left.y + block_size }
  far_left = Point { ..far_right, x: near_left.x }
  bottom = Point { ..near_right, z: base }
  [
    face([near_left, near_right, bottom, Point { ..near_left, z: base }], "#d9bf8f"),
    face([near_right, far_right, Point { ..far_right, z: base }, bottom], "#c4a672"),
    face([near_left, near_right, far_right, far_left], "#f3e3c0"),
  ]
}

fn poses(frames: [Frame]) -> List<Html> {
  var shapes = List<Html>(), next_x = Int.max_value()
  for frame in reverse frames {
    if frame.center.x > next_x { continue }
    next_x = frame.center.x - pose_spacing
    shapes.extend(toy(frame))
  }

  shapes
}

fn toy(frame: Frame) -> List<Html> {
  shell = [
    disk(frame.center, body_radius, "#8f2420"),
    disk(Point { ..frame.center, z: frame.center.z + 7 * mm }, body_radius, "#d6402f"),
  ]

  far_legs = [Leg.left_rear, :left_middle, :left_front].map(leg => limb(frame, leg))
  near_legs = [Leg.right_rear, :right_middle, :right_front].map(leg => limb(frame, leg))
  far_legs + shell + near_legs
}

fn limb(frame: Frame, leg: Leg) -> Html {
  joints = frame.joints[Int(leg)]
  points = coordinates([joints.hip, joints.knee, joints.foot])
  stroke = if frame.footprints[Int(leg)] is none { "#93a9b5" } else { activity_color(:planted) }
  """
    <polyline points="{points}" fill="none" stroke="{stroke}" stroke-width="7"
      stroke-linecap="round" stroke-linejoin="round"/>
    """
}

// Time runs to the right. There's a row for the gait, and one for each leg.
fn chart(frames: [Frame]) -> List<Html> {
  var shapes = chart_row(0, "gait", frames.map(frame => gait_color(frame.gait)))
  for index, leg in Leg.all {
    colors = frames.map(frame => activity_color(frame.activities[index]))
    shapes.extend(chart_row(index + 1, leg.name, colors))
  }

  shapes
}

fn chart_row(row: Int, name: Str, colors: [Str]) -> List<Html> {
  top = chart_top + row * row_height
  var shapes: List<Html> = [label(20, top + 18, name)], tick = 0
  for run in colors.chunks_by(color => color) {
    left = chart_left + tick * chart_width / colors.size
    tick += run.size
    shapes.push(bar(left, chart_left + tick * chart_width / colors.size, top, run[0]))
  }

  shapes
}

fn bar(left: Int, right: Int, top: Int, fill: Str) -> Html {
  "<rect x='{left}' y='{top}' width='{right - left}' height='22' fill='{fill}'/>"
}

fn legend(frames: [Frame]) -> List<Html> {
  activities = [Activity.planted, :swinging, :lifting_higher, :feeling_lower]
  keys = Gait.all.map(gait => (gait.name, gait_color(gait)))
    + activities.map(activity => (activity.name, activity_color(activity)))

  top = chart_top + 8 * row_height
  var shapes = List<Html>()
  for index, (name, fill) in keys {
    left = chart_left + index * 175
    shapes.extend([bar(left, left + 22, top, fill), label(left + 30, top + 18, name)])
  }

  if frames.last()?.halt is some(halt) { shapes.push(label(1420, top + 18, "Halted: {halt}")) }
  shapes
}
