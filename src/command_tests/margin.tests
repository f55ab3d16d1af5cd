// Jobs with `max_used`.
import server/scenarios
import ./answers { no_plan }
import ./drafts { draft, nimble, panel, run }

const margin_of_85 = "No lift may use more than 85% of the load table."

test "a place that's cut off has to keep the margin too" with scenarios {
  job = draft(
    plan: ["R.##.#"],
    driving: nimble,
    max_used: 85,
    loads: [(1, 2000), (2, 1500), (4, 1010)],
    panels: [
      panel("Wall", 1600, from: [5.5, 0.5], to: [3.5, 0.5]),
      panel("Gable", 1601, from: [5.5, 0.5], to: [3.5, 0.5]),
      panel("Post", 758, from: [5.5, 0.5], to: [3.5, 0.5]),
    ],
  )
  expect run(job) == no_plan([
    margin_of_85,
    "No place suits lift 1 (Wall): the load is 1,700 kg, and the best place can carry 858 kg. A place that's cut off from the road could do it.",
    "No place suits lift 2 (Gable): the load is 1,701 kg, and the best place can carry 858 kg.",
  ])
}
