// The reasons for having no plan. Those about the road are in driving.tests.
import server/scenarios
import ./answers { no_plan }
import ./drafts { draft, panel, run }

test "a dip in the load table limits just the lifts that pass through it" with scenarios {
  job = draft(
    plan: [".####"],
    loads: [(1, 3000), (2, 3000), (2.5, 1200), (3, 3000), (4, 3000)],
    panels: [
      panel("Wall", 1100, from: [2.5, 0.5], to: [4.5, 0.5]),
      panel("Gable", 1101, from: [2.5, 0.5], to: [3.5, 0.5]),
      panel("Post", 2900, from: [3.5, 0.5], to: [4.5, 0.5]),
    ],
  )
  expect run(job) == no_plan([
    "No place suits lift 2 (Gable): the load is 1,201 kg, and the best place can carry 1,200 kg.",
  ])
}
