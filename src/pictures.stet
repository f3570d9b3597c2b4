// Draws a plane from above, and its flight from the side.
import ./airframe { Balance, Wing }
import ./canvas { Canvas, Dot, dots_across, dots_down }
import ./design { Design, feature_count }
import ./flight { Point }

// At this scale, the longest and widest designs just fit.
const plan_columns = 36
const plan_rows = feature_count  // It's printed beside the table of features.
const plan_dots_per_metre = 230.0
const plan_centre_line = 23.0

const chart_columns = 70
const chart_rows = 10
const label_width = 7

// Draws the wing with its nose to the right, along with the keel, the elevators' creases and a
// diamond at the balance point.
pub fn plan(design: Design) -> List<Text> {
  wing = Wing.of(design)
  tip = wing.span / 2.0
  crease = design.get(:elevator_depth) / 1000.0
  var canvas = Canvas.new(plan_columns, plan_rows)
  for side in [-1.0, 1.0] {
    outline = [(0.0, 0.0), (0.0, tip), (wing.tip_length, tip), (wing.length, 0.0), (0.0, 0.0)]
    elevator = [(0.0, 0.25 * tip), (crease, 0.25 * tip), (crease, 0.8 * tip), (0.0, 0.8 * tip)]
    canvas.line(outline.map(((ahead, out)) => plan_dot(ahead, side * out)))
    canvas.line(elevator.map(((ahead, out)) => plan_dot(ahead, side * out)))
  }

  (x, y) = plan_dot(wing.length - Balance.of(design).point, 0.0)
  canvas.line([(x - 2.0, y), (x, y - 2.0), (x + 2.0, y), (x, y + 2.0), (x - 2.0, y)])
  canvas.lines()
}

// The arguments are in metres from the middle of the trailing edge.
fn plan_dot(ahead: F64, out: F64) -> Dot {
  ((ahead * plan_dots_per_metre).round(), plan_centre_line + (out * plan_dots_per_metre).round())
}

// Draws a flight that landed. The axes have their own scales, and end at whole metres.
pub fn chart(path: [Point]) -> List<Text> {
  var left = 0.0, right = 1.0, top = 1.0
  for point in path {
    left = min(left, point.x.floor())
    right = max(right, point.x.ceil())
    top = max(top, point.height.ceil())
  }

  var canvas = Canvas.new(chart_columns, chart_rows)
  canvas.line(path.map(point => {
    height = max(point.height, 0.0)  // The last step ends just below the floor.
    across = (point.x - left) / (right - left) * F64(chart_columns * dots_across - 1)
    (across, (1.0 - height / top) * F64(chart_rows * dots_down - 1))
  }))

  var lines = List<Text>()
  for row, drawn in canvas.lines() {
    axis = if row == 0 { "{top} m ┤" } else { "│" }
    lines.push("{axis.pad_start(label_width + 1)}{drawn.trim_end()}")
  }

  lines.push("{"0 m".pad_start(label_width - 1)} └{"─".repeat(chart_columns)}")
  left_label = "{" ".repeat(label_width)} {left} m"
  lines.push(left_label + "{right} m".pad_start(label_width + 1 + chart_columns - left_label.size))
  lines
}
