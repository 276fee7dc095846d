// An outline, and the text that the cutter reads and writes: one point on each line, as `X Y`.
import bytes { Bytes }

const byte_order_mark = "\u{feff}"
const million = 1_000_000

// Decimals are exact, so a point comes back just as it was measured.
pub type Coordinate = Decimal(6)
pub data Point { x: Coordinate, y: Coordinate }
pub data Outline { points: List<Point> } where points.size > 0

pub Outline is Bytes { is_saved = true }

// The width and the height are in millionths, since they can be too large for a Coordinate.
pub data Summary { points: Size, width: i128, height: i128 }

pub type ParseError = cut_off | bad_point(line_number: Int) | no_points

pub ParseError is Shown {
  fn text(self) -> LogLine {
    match self {
      :cut_off => "the input may have been cut off: it needs a final newline"
      :bad_point(line_number) => "line {line_number}: expected two numbers, below 9 trillion and with at most 6 decimal places"
      :no_points => "the outline has no points"
    }
  }
}

pub fn parse(text: [u8]) -> Outline {
  claim (fails ParseError.cut_off) == (text.last() is some(byte) and byte != '\n')

  // A pipe ends the same way if its writer dies, and half a number is still a number.
  if not text.is_empty() and not text.ends_with("\n") { fail ParseError.cut_off }

  var points = List<Point>()
  for index, line in (text.strip_prefix(byte_order_mark) else text).split('\n') {
    if line.trim().is_empty() { continue }
    points.push(parse_point(line) else fail ParseError.bad_point(index + 1))
  }

  if points.is_empty() { fail ParseError.no_points }
  Outline { points }
}

fn parse_point(line: [u8]) -> Point? {
  [x, y] = (try line.utf8()).words().list() else return none
  Point { x: try Coordinate.read(x), y: try Coordinate.read(y) }
}

pub fn Point.line(self) -> Text {
  "{@x.text().without_trailing_zeros()} {@y.text().without_trailing_zeros()}\n"
}

pub fn Outline.summary(self) -> Summary {
  // The width is the greatest distance between two points along X, and the height along Y.
  claim every a in @points {
    every b in @points {
      a.x.units - b.x.units <= result.width and a.y.units - b.y.units <= result.height
    }
  }

  claim any a in @points {
    any b in @points { a.x.units - b.x.units == result.width }
  }

  claim any a in @points {
    any b in @points { a.y.units - b.y.units == result.height }
  }

  var least = @points[0], greatest = @points[0]
  for index, point in @points {
    invariant every done in @points[..index] {
      least.x <= done.x <= greatest.x and least.y <= done.y <= greatest.y
    }

    invariant (any a in @points { a.x == greatest.x }) and any b in @points { b.x == least.x }
    invariant (any a in @points { a.y == greatest.y }) and any b in @points { b.y == least.y }

    least = Point { x: min(least.x, point.x), y: min(least.y, point.y) }
    greatest = Point { x: max(greatest.x, point.x), y: max(greatest.y, point.y) }
  }

  Summary {
    points: @points.size,
    width: i128(greatest.x.units) - least.x.units,
    height: i128(greatest.y.units) - least.y.units,
  }
}

pub fn Summary.text(self) -> Text {
  "points={@points} width={length_text(@width)} height={length_text(@height)}"
}

fn length_text(millionths: i128) -> Text {
  "{millionths / million}.{Int(millionths % million).zero_pad(6)}".without_trailing_zeros()
}

pub fn Outline.encode(self) -> List<u8> {
  claim decode(result) == self

  bytes.encode(self)
}

pub fn decode(payload: [u8]) -> Outline? { bytes.try_decode<Outline>(payload) }
