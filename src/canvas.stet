// Line drawings for a terminal. Each braille character is a grid of 2 by 4 roughly square dots.

pub const dots_across = 2
pub const dots_down = 4

// A braille character's code has one of these bits for each dot, by row and then column.
const dot_bits: [[u8; dots_across]; dots_down] = [
  [0x01, 0x08],
  [0x02, 0x10],
  [0x04, 0x20],
  [0x40, 0x80],
]

const empty_braille: u32 = 0x2800

// A position in dots, across and down from the top left one. It has to be on the canvas.
pub type Dot = (F64, F64)

pub type Canvas { rows: List<List<u8>> }

pub fn Canvas.new(columns: Size, rows: Size) -> Canvas {
  Canvas { rows: List.filled(rows, List.filled(columns, u8(0))) }
}

pub fn Canvas.plot(edit self, dot: Dot) {
  x = Int(dot.0.round())
  y = Int(dot.1.round())
  @rows[y / dots_down][x / dots_across] |= dot_bits[y % dots_down][x % dots_across]
}

// Joins each of the dots to the next.
pub fn Canvas.line(edit self, dots: [Dot]) {
  for i in 1..dots.size {
    (x, y) = dots[i - 1]
    across = dots[i].0 - x
    down = dots[i].1 - y
    steps = max(max(across.abs(), down.abs()).ceil(), 1.0)
    for step in 0..=Int(steps) {
      @plot((x + across * F64(step) / steps, y + down * F64(step) / steps))
    }
  }
}

pub fn Canvas.lines(self) -> List<Text> {
  @rows.map(row => {
    var line = ""
    for bits in row {
      braille = Char.of(empty_braille + bits) else panic("every pattern of dots has a character")
      line.push_char(if bits == 0 { ' ' } else { braille })
    }

    line
  })
}

test "a line reaches both of its ends" {
  var canvas = Canvas.new(3, 2)
  canvas.line([(0.0, 0.0), (3.0, 3.0), (3.0, 7.0)])
  expect canvas.lines() == ["⠑⢄ ", " ⢸ "]
}
