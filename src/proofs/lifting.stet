// The rule for a lift, said of any place and not just of a stand. src/proofs/rules.stet proves that
// these are the same as the rules.
part of lifting

// The crane may stand here during this lift. The panel that's being set down counts as placed.
pub spec fn place_is_free(job: Job, place: Place, lift: Int) -> Bool {
  0 <= lift < job.panels.size
    and standing.can_stand(job, place)
    and not covers_waiting_panel(job.crane, job.footprint(place), place.heading, job.panels[lift])
    and every placed in 0..lift + 1 { not job.footprint(place).overlaps(job.panels[placed].placed) }
}

pub spec fn place_can_lift_once_there(job: Job, place: Place, lift: Int) -> Bool {
  place_is_free(job, place, lift)
    and can_carry(job.crane, job.panels[lift], job.footprint(place).centre)
}
