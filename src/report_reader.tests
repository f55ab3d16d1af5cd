// Reads the printed report back, as a driver would. It knows what the key and the titles mean, and
// nothing of how a map is drawn.
import ./job { Heading, Place }
import ./site { Cell }

table words(heading: Heading) -> Str {
  :east_west   => "lying east-west"
  :north_south => "lying north-south"
}

// `titles` has the position's own title and its map's.
fn offers(symbol: Str, titles: [Str], heading: Heading) -> Bool {
  match symbol {
    "@" => titles.any(title => title.contains(words(heading)))
    "+" => true
    "-" => heading == :east_west
    "|" => heading == :north_south
    else => false
  }
}

// Returns the places that are offered for one position, in reading order.
pub fn places(printed: Str, number: Int) -> List<Place> {
  lines = printed.lines()
  position = lines.find_where(line => line.starts_with("Position {number}:"))
    else panic("a position has a title")
  map = lines.find_where(line => line.starts_with("Workable places for position {number}"))
    else panic("a position has a map")

  // A blank line and the ruler come before the rows, and a label starts each one.
  var offered = List<Place>()
  for row, line in lines[map + 3..] {
    if line.is_empty() { break }
    for column, symbol in line.words().list()[1..] {
      for heading in Heading.all {
        if offers(symbol, [lines[position], lines[map]], heading) {
          offered.push(Place { cell: Cell { column, row }, heading })
        }
      }
    }
  }

  offered
}

// Returns the "Used" column of all the tables.
pub fn shares(printed: Str) -> List<Int> {
  printed.lines().filter(line => line.ends_with("%")).map(line => {
    line.trim_suffix("%").words().last()?.to_int() else panic("a row ends with its share")
  })
}
