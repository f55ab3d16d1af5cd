// Reads the printed report as a driver would, and checks the places that it offers against the
// model's. It knows what the key and the titles mean, and nothing of how a map is drawn.
import ./model
import ./planner
import ./report
import ./job { Heading, Job, Place }
import ./random_jobs { Kind, driven_job, random_job }
import ./site { Cell }

table words(heading: Heading) -> Str {
  :east_west   => "lying east-west"
  :north_south => "lying north-south"
}

// `titles` has the position's own title and its map's.
fn offers(symbol: Str, titles: [Str], heading: Heading) -> Bool {
  match symbol {
    "@" => titles.any(title => title.contains(words(heading)))
    "+" => true
    "-" => heading == :east_west
    "|" => heading == :north_south
    else => false
  }
}

// Returns the places that are offered for one position, in reading order.
fn read_places(printed: Str, number: Int) -> List<Place> {
  lines = printed.lines()
  position = lines.find_where(line => line.starts_with("Position {number}:"))
    else panic("a position has a title")
  map = lines.find_where(line => line.starts_with("Workable places for position {number}"))
    else panic("a position has a map")

  // A blank line and the ruler come before the rows, and a label starts each one.
  var places = List<Place>()
  for row, line in lines[map + 3..] {
    if line.is_empty() { break }
    for column, symbol in line.words().list()[1..] {
      for heading in Heading.all {
        if offers(symbol, [lines[position], lines[map]], heading) {
          places.push(Place { cell: Cell { column, row }, heading })
        }
      }
    }
  }

  places
}

fn check_maps(job: Job) {
  safe_places = model.safe_places_for(job)
  if safe_places.any(places => places.is_empty()) { return }

  stops = planner.plan(job)
  printed = report.describe_plan(job, stops) + report.describe_maps(job, stops)
  for index, stop in model.stops_for(job, safe_places) {
    expect read_places(printed, index + 1) == stop.workable
  }
}

test "a map, with its title, shows every place that works and no other" (seed: u32) {
  for kind in Kind.all { check_maps(random_job(seed, kind)) }
}

test "a map leaves out just the places that are cut off" (seed: u32) {
  for kind in Kind.all { check_maps(driven_job(seed, kind)) }
}
