fn printed(outline: Outline) -> Text { outline.points.map(point => point.line()).join("") }

test "what's printed parses to the same points" (outline: Outline) {
  expect parse(printed(outline)) == outline
}

test "spacing, line ends and padding zeros don't matter" {
  expect printed(parse("\u{feff}0 0\r\n\n  100.50\t-3 \n0.015625 1200\n"))
    == "0 0\n100.5 -3\n0.015625 1200\n"
}

test "a line that isn't a point is refused, and nothing is rounded" {
  line = each("1", "1 2 3", "1,2", "a 2", "1 0.0000001", "1 nan", "1 9300000000000")
  expect parse("0 0\n\n{line}\n") fails ParseError.bad_point(3)
  expect parse([0xff, ' ', '1', '\n']) fails ParseError.bad_point(1)
}

test "an outline needs a point" { expect parse(each("", " \n\n")) fails ParseError.no_points }

test "text that's cut anywhere but between lines is refused" (outline: Outline, position: u16) {
  text = (each("", "\u{feff}", " \n") + printed(outline)).replace("\n", each("\n", "\r\n"))
  size = 1 + Int(position) % text.size
  if text[size - 1] != '\n' { expect parse(text.bytes[..size]) fails ParseError.cut_off }
}

test "a summary is exact, even between the farthest coordinates" {
  expect parse("9223372036854.775807 0.000001\n-9223372036854.775808 0\n").summary().text()
    == "points=2 width=18446744073709.551615 height=0.000001"
  expect parse("-5 -7\n").summary().text() == "points=1 width=0 height=0"
}

test "a length is spelled as a coordinate is" (units: Size) {
  point = Point { x: Coordinate.units(units), y: Coordinate.units(0) }
  expect point.line() == "{length_text(units)} 0\n"
}
