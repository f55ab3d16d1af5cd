import ./planner
import ./samples { driven, job_of, panel }

test "a position on ground that a later panel needs is pointed out" {
  job = job_of(["###..###"], [panel((0, 0), (2, 0)), panel((5, 0), (3, 0), weight: 333)])
  expect describe_plan(job, planner.plan(job)) == """
    2 lifts from 2 crane positions.

    Position 1: lift 1, from (3.5, 0.5), lying east-west

    Lift  Panel  Pick-up m  Set-down m  Load kg  Capacity kg  Used
       1  P          3.000       1.000      500          500  100%

    The crane has to leave this place before lift 2 (P), which lands on it.

    Position 2: lift 2, from (4.5, 0.5), lying east-west

    Lift  Panel  Pick-up m  Set-down m  Load kg  Capacity kg  Used
       2  P          1.000       1.000      333        1,000   34%

    """
}

test "a panel's name can't control the terminal" {
  var job = job_of(["###..###"], [panel((0, 0), (2, 0)), panel((5, 0), (3, 0))])
  job.panels[1].name = "\u{1b}[2J"
  expect not describe_plan(job, planner.plan(job)).has(0x1b)
}

test "no name adds a line or a control character to a plan or the reasons for having none" (
  name: Text,
) {
  var job = job_of(["###..###"], [panel((0, 0), (2, 0)), panel((5, 0), (3, 0))])
  job.panels[1].name = name
  var expected = List.filled(13, '\n')
  if name.char_list().any(typed => 0x590 <= Int(typed) <= 0x8ff and typed != '\u{61c}') {
    expected.insert(12, '\u{200e}')  // The program's own mark, in the last row.
  }

  expect unsafe_characters(describe_plan(job, planner.plan(job))) == expected

  job.panels[1].weight = 5000
  expect unsafe_characters(describe_no_plan(job)) == List.filled(2, '\n')
}

fn unsafe_characters(text: Str) -> List<Char> {
  text.char_list().filter(character => character.is_unsafe_to_print())
}

// A piece of a name, as it's typed and as it's printed in a table, where it takes `columns`.
table Piece        | typed: Str | printed: Str | columns: Int | runs_leftward: Bool {
  latin            | "a"        | "a"          | 1            | false
  digit            | "1"        | "1"          | 1            | false
  space            | " "        | " "          | 1            | false
  wide             | "\u{5c4b}" | "\u{5c4b}"   | 2            | false
  hebrew           | "\u{5e7}"  | "\u{5e7}"    | 1            | true
  arabic           | "\u{62c}"  | "\u{62c}"    | 1            | true
  before_the_range | "\u{58f}"  | "\u{58f}"    | 1            | false
  first_in_range   | "\u{590}"  | "\u{590}"    | 1            | true
  last_in_range    | "\u{8ff}"  | "\u{8ff}"    | 0            | true
  after_the_range  | "\u{900}"  | "\u{900}"    | 0            | false
  arabic_mark      | "\u{61c}"  | ""           | 0            | false
  leftward_mark    | "\u{200f}" | ""           | 0            | false
  rightward_mark   | "\u{200e}" | ""           | 0            | false
  override         | "\u{202e}" | "\u{fffd}"   | 1            | false
  line_break       | "\n"       | "\u{fffd}"   | 1            | false
}

test "whatever the names, a row's figures run from left to right, under their headings" (
  names: [List<Piece>; 2],
) {
  var job = job_of(["###.###"], [panel((2, 0), (4, 0)), panel((2, 0), (4, 0))])
  for lift, name in names {
    job.panels[lift].name = name.map(piece => piece.typed).join("")
  }

  widths = names.map(name => name.sum(piece => piece.columns))
  widest = max("Panel".size, max(widths[0], widths[1]))
  lines = describe_plan(job, planner.plan(job)).lines()
  expect lines[4]
    == "Lift  {"Panel".pad_end(widest)}  Pick-up m  Set-down m  Load kg  Capacity kg  Used"
  for lift, name in names {
    printed = name.map(piece => piece.printed).join("")
    mark = if name.any(piece => piece.runs_leftward) { "\u{200e}" } else { "" }
    padding = " ".repeat(widest - widths[lift])
    expect lines[5 + lift]
      == "   {lift + 1}  {printed}{mark}{padding}      1.000       1.000      500        1,000   50%"
  }
}

test "each impossible lift is given its reason" {
  job = job_of(
    ["###.####"],
    [
      panel((0, 0), (2, 0)),
      panel((0, 0), (7, 0)),
      panel((0, 0), (2, 0), weight: 501),
      panel((0, 0), (2, 0)),
      panel((3, 0), (3, 0)),
      panel((0, 0), (2, 0)),
    ],
  )
  expect describe_no_plan(job) == """
    There's no plan.
    No place suits lift 2 (P): the crane can't stand anywhere that has both ends within its reach.
    No place suits lift 3 (P): the load is 501 kg, and the best place can carry 500 kg.
    No place suits lift 5 (P): the crane can't stand anywhere that has both ends within its reach.
    No place suits lift 6 (P): every place that has both ends within reach is on a placed panel, or where this panel waits or is set down.

    """
}

test "a crane that fits nowhere is reported once" {
  job = job_of(["#T#"], [panel((0, 0), (2, 0)), panel((0, 0), (2, 0))])
  expect describe_no_plan(job)
    == "There's no plan.\nThe crane's footprint fits nowhere on the firm ground.\n"
}

test "a cut-off place is only said to be able to do a lift if it could keep the margin" {
  var job = driven(job_of(["R.##.#"], [panel((3, 0), (3, 0), weight: 450)]))
  job.crane.chart.rows[1].capacity = 500
  job.crane.max_used = 45
  expect describe_no_plan(job).ends_with(
    "the best place can carry 225 kg. A place that's cut off from the road could do it.\n"
  )

  job.crane.max_used = 44
  expect describe_no_plan(job).ends_with("the best place can carry 220 kg.\n")
}
