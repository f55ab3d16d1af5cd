// What each of the tracks' lists holds.
part of tracks

spec fn lists_the_room(site: Site, driving: Driving, room: [Bool]) -> Bool {
  room.size == numbering.place_count(site) and every number in 0..room.size {
    room[number] == rules.has_room(site, driving, numbering.nth_place(site, number))
  }
}

spec fn are_starts(job: Job, starts: [Size]) -> Bool {
  starts.size <= numbering.place_count(job.site) and every number in 0..starts.size {
    start_closes(job, numbering.nth_place(job.site, number), starts[number])
  }
}

spec fn step_closes(job: Job, from: Place, closes_at: Int) -> Bool {
  every to: Place {
    if rules.is_ahead(from, to) and job.site.has(to.cell) { move_closes(job, from, to, closes_at) }
  }
}

spec fn are_steps(job: Job, steps: [Size]) -> Bool {
  steps.size <= numbering.place_count(job.site) and every number in 0..steps.size {
    step_closes(job, numbering.nth_place(job.site, number), steps[number])
  }
}

spec fn turn_closes(job: Job, cell: Cell, closes_at: Int) -> Bool {
  move_closes(
    job,
    Place { cell, heading: :east_west },
    Place { cell, heading: :north_south },
    closes_at,
  )
}

spec fn are_turns(job: Job, turns: [Size]) -> Bool {
  turns.size <= numbering.cell_count(job.site) and every number in 0..turns.size {
    turn_closes(job, numbering.nth_cell(job.site, number), turns[number])
  }
}

proof fn closing_is_reversible(job: Job, from: Place, to: Place, closes_at: Int) {
  claim move_closes(job, from, to, closes_at) == move_closes(job, to, from, closes_at)
}
