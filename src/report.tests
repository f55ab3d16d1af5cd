import ./planner
import ./samples { driven, job_of, panel }

test "a position on ground that a later panel needs is pointed out" {
  job = job_of(["###..###"], [panel((0, 0), (2, 0)), panel((5, 0), (3, 0), weight: 333)])
  expect describe_plan(job, planner.plan(job)) == """
    2 lifts from 2 crane positions.

    Position 1: lift 1, from (3.5, 0.5), lying east-west

    Lift  Panel  Pick-up m  Set-down m  Load kg  Capacity kg  Used
       1  P          3.000       1.000      500          500  100%

    The crane has to leave this place before lift 2 (P), which lands on it.

    Position 2: lift 2, from (4.5, 0.5), lying east-west

    Lift  Panel  Pick-up m  Set-down m  Load kg  Capacity kg  Used
       2  P          1.000       1.000      333        1,000   34%

    """
}

test "a panel's name can't control the terminal" {
  var job = job_of(["###..###"], [panel((0, 0), (2, 0)), panel((5, 0), (3, 0))])
  job.panels[1].name = "\u{1b}[2J"
  expect not describe_plan(job, planner.plan(job)).has(0x1b)
}

test "no name adds a line or a control character to a plan or a refusal" (name: Text) {
  var job = job_of(["###..###"], [panel((0, 0), (2, 0)), panel((5, 0), (3, 0))])
  job.panels[1].name = name
  expect unsafe_characters(describe_plan(job, planner.plan(job))) == List.filled(13, '\n')

  job.panels[1].weight = 5000
  expect unsafe_characters(describe_no_plan(job)) == List.filled(2, '\n')
}

fn unsafe_characters(text: Str) -> List<Char> {
  text.char_list().filter(character => character.is_unsafe_to_print())
}

test "each impossible lift is given its reason" {
  job = job_of(
    ["###.####"],
    [
      panel((0, 0), (2, 0)),
      panel((0, 0), (7, 0)),
      panel((0, 0), (2, 0), weight: 501),
      panel((0, 0), (2, 0)),
      panel((3, 0), (3, 0)),
      panel((0, 0), (2, 0)),
    ],
  )
  expect describe_no_plan(job) == """
    There's no plan.
    No place suits lift 2 (P): the crane can't stand anywhere that has both ends within its reach.
    No place suits lift 3 (P): the load is 501 kg, and the best place can carry 500 kg.
    No place suits lift 5 (P): the crane can't stand anywhere that has both ends within its reach.
    No place suits lift 6 (P): every place that has both ends within reach is on a placed panel, or where this panel waits or is set down.

    """
}

test "a crane that fits nowhere is reported once" {
  job = job_of(["#T#"], [panel((0, 0), (2, 0)), panel((0, 0), (2, 0))])
  expect describe_no_plan(job)
    == "There's no plan.\nThe crane's footprint fits nowhere on the firm ground.\n"
}

test "a cut-off place is only said to be able to do a lift if it could keep the margin" {
  var job = driven(job_of(["R.##.#"], [panel((3, 0), (3, 0), weight: 450)]))
  job.crane.chart.rows[1].capacity = 500
  job.crane.max_used = 45
  expect describe_no_plan(job).ends_with(
    "the best place can carry 225 kg. A place that's cut off from the road could do it.\n"
  )

  job.crane.max_used = 44
  expect describe_no_plan(job).ends_with("the best place can carry 220 kg.\n")
}
