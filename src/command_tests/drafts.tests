// The jobs for the tests in this folder, which run the whole command.
//
// A draft has the job file's own fields, in metres and kilograms, so a test changes one by its
// name. Nothing in it is checked, so it can be bad input too.
import json { Json }
import server/scenarios { CommandResult }
import ../main { run_file }

pub type Metres = Decimal(3)
pub type Pair = [Metres; 2]

pub data Draft is Json { site: Site, crane: Crane, panels: List<Panel> }
pub data Site is Json { cell_size: Metres, trench_clearance: Metres, plan: List<Text> }
pub data Row is Json { reach: Metres, capacity: Int }
pub data Driving is Json { length: Metres, width: Metres, turning_room: Metres }
pub data Panel is Json { name: Text, weight: Int, delivery: Pair, position: Pair, size: Pair }

pub data Crane is Json {
  length: Metres,
  width: Metres,
  rigging: Int,
  loads: List<Row>,
  driving: Driving?,
  max_used: Int?,
}

// Each of `loads` is a reach and its capacity. By default the crane fills one cell.
pub fn draft(
  plan: List<Text>,
  cell_size: Metres = 1,
  trench_clearance: Metres = 0,
  footprint: Pair = [1, 1],
  rigging: Int = 100,
  driving: Driving? = none,
  max_used: Int? = none,
  loads: [(Metres, Int)],
  panels: List<Panel>,
) -> Draft {
  rows = loads.map(((reach, capacity)) => Row { reach, capacity })
  crane = Crane {
    length: footprint[0],
    width: footprint[1],
    rigging,
    loads: rows,
    driving,
    max_used,
  }

  Draft { site: Site { cell_size, trench_clearance, plan }, crane, panels }
}

pub fn panel(name: Str, weight: Int, from: Pair, to: Pair, size: Pair = [1, 1]) -> Panel {
  Panel { name, weight, delivery: from, position: to, size }
}

// With this, the crane can just turn in a cell of 1 m.
pub const nimble = Driving { length: 0.8, width: 0.6, turning_room: 1 }

// A crane that lifts 4,000 kg at 0 m, 1,000 kg less for each metre out to 3 m, and 500 kg at 4 m.
pub const falling_loads: List<(Metres, Int)> = [
  (0, 4000),
  (1, 3000),
  (2, 2000),
  (3, 1000),
  (4, 500),
]

pub const bungalow_file: Str = embed "../../examples/bungalow.json"
pub const gates_file: Str = embed "../../examples/gates.json"

pub fn bungalow() -> Draft { from_file(bungalow_file) }
pub fn gates() -> Draft { from_file(gates_file) }

pub fn from_file(text: Str) -> Draft {
  json.decode_strict<Draft>(text) catch e { panic("an example is a job file") }
}

pub fn Draft.named(self, name: Str) -> edit Panel {
  @panels[@panels.find_where(entry => entry.name == name) else panic("a typo in a panel's name")]
}

pub fn run(job: Draft) -> CommandResult { run_file(json.encode(job)) }
