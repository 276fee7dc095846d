// An outline, and the text that the cutter reads and writes: one point on each line, as `X Y`.
import bytes { Bytes }

const byte_order_mark = "\u{feff}"

// Decimals are exact, so a point comes back just as it was measured.
pub type Coordinate = Decimal(6)
pub data Point { x: Coordinate, y: Coordinate }
pub data Outline { points: List<Point> } where points.size > 0

pub Outline is Bytes { is_saved = true }

pub type ParseError = cut_off | bad_point(line_number: Int) | no_points

pub ParseError is Shown {
  fn text(self) -> LogLine {
    match self {
      :cut_off => "the input may have been cut off: it needs a final newline"
      :bad_point(line_number) => "line {line_number}: expected two numbers, below 9 trillion and with at most 6 decimal places"
      :no_points => "the outline has no points"
    }
  }
}

pub fn parse(text: [u8]) -> Outline {
  claim (fails ParseError.cut_off) == (text.last() is some(byte) and byte != '\n')

  // A pipe ends the same way if its writer dies, and half a number is still a number.
  if not text.is_empty() and not text.ends_with("\n") { fail ParseError.cut_off }

  var points = List<Point>()
  for index, line in (text.strip_prefix(byte_order_mark) else text).split('\n') {
    if line.trim().is_empty() { continue }
    points.push(parse_point(line) else fail ParseError.bad_point(index + 1))
  }

  if points.is_empty() { fail ParseError.no_points }
  Outline { points }
}

fn parse_point(line: [u8]) -> Point? {
  [x, y] = (try line.utf8()).words().list() else return none
  Point { x: try Coordinate.read(x), y: try Coordinate.read(y) }
}

pub fn Point.line(self) -> Text {
  "{@x.text().without_trailing_zeros()} {@y.text().without_trailing_zeros()}\n"
}

pub fn Outline.encode(self) -> List<u8> {
  claim decode(result) == self

  bytes.encode(self)
}

pub fn decode(payload: [u8]) -> Outline? { bytes.try_decode<Outline>(payload) }
