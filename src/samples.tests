// Small jobs for tests, on a grid of 1 m cells.
import ./chart { Chart, Kilograms, Row }
import ./geometry { Length, Point, Rect }
import ./job { Crane, Driving, Job, Panel }
import ./site { Ground, Site }

pub fn site_of(rows: [Str], trench_clearance: Length = 0) -> Site {
  Site {
    cell_size: 1000,
    columns: rows[0].size,
    rows: rows.map(row => {
      row.char_list().map(symbol => Ground.of_symbol(symbol) else panic("a typo in a test's plan"))
    }),
    trench_clearance,
  }
}

pub fn middle_of(cell: (Int, Int)) -> Point {
  Point { x: cell.0 * 1000 + 500, y: cell.1 * 1000 + 500 }
}

// A panel that's delivered to the middle of one cell, and fills another.
pub fn panel(from: (Int, Int), to: (Int, Int), weight: Kilograms = 500) -> Panel {
  placed = Rect { centre: middle_of(to), width: 1000, depth: 1000 }
  Panel { name: "P", weight, delivery: middle_of(from), placed }
}

// The crane fills one cell. It lifts 1,000 kg from 1 m to 2 m, and 500 kg out to 3 m.
pub fn job_of(rows: [Str], panels: [Panel]) -> Job {
  chart = Chart {
    rows: [
      Row { reach: 1000, capacity: 1000 },
      Row { reach: 2000, capacity: 1000 },
      Row { reach: 3000, capacity: 500 },
    ],
  }

  Job { site: site_of(rows), crane: Crane { length: 1000, width: 1000, rigging: 0, chart }, panels }
}

// By default the crane can just turn in one cell.
pub fn driven(
  take job: Job,
  driving: Driving = Driving { length: 800, width: 600, turning_room: 1000 },
) -> Job {
  job.crane.driving = driving
  job
}
