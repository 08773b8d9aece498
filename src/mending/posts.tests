// A line may fall 2 pixels short of a stop that it must reach, and 7 short of a hidden place.
const press = Sizes { line: 2, gap: 3, dot: 0 }

fn bare_stop(station: Station, row: Int) -> Stop {
  Stop { post: Post { pixel: (0, row), station }, position: (0, row), is_inked: false }
}

fn inked_stop(station: Station, row: Int) -> Stop {
  Stop { ..bare_stop(station, row), is_inked: true }
}

// Returns a narrow part with no ink on it, whose stops are in the rows of their heights.
fn bare_part(length: Int) -> List<Stop> {
  List.filled_by(length, row => bare_stop(:at_height(F64(row)), row))
}

fn last_rows(stops: [Stop], end: End) -> List<Int> {
  last_positions(stops, end, press)?.map(((_, row)) => row) else []
}

test "a line stops a gap short of a hidden place, at either end" {
  expect last_rows(bare_part(20), :top) == [12, 13, 14, 15, 16, 17, 18, 19]
  expect last_rows(bare_part(20), :bottom) == [0, 1, 2, 3, 4, 5, 6, 7]
}

test "nothing is drawn if that would leave none of the narrow part" {
  expect last_positions(bare_part(each(0, 8)), each(End.all), press) is none
  expect last_positions(bare_part(9), each(End.all), press) is not none
}

test "a line reaches the last ink, and the tip" {
  var stops = bare_part(20)
  stops[0].is_inked = true
  stops[19].post.is_on_tip = true
  expect last_rows(stops, :bottom) == [0, 1, 2]
  expect last_rows(stops, :top) == [17, 18, 19]
}

test "a line runs on to the outline, and then to where that's clear or the label ends" {
  (end, other) = each((End.bottom, End.top), (End.top, End.bottom))
  stops = bare_part(20) + [inked_stop(:cut_outline(end), 30), inked_stop(:clear_outline(other), 40)]
  expect last_rows(stops, end) == [30]

  farthest = each(inked_stop(:clear_outline(end), 50), bare_stop(:cropped(end), 50))
  expect last_rows(stops + [farthest], end) == [50]
}
