// Finds the places where the ground bears the crane, whatever it's lifting.
import ./geometry { Rect }
import ./job { Job, Place }
import ./site { Cell }
import ./survey { Survey }

pub spec fn can_stand(job: Job, place: Place) -> Bool {
  job.site.has(place.cell) and job.site.bears(job.footprint(place))
}

// A place whose ground bears the crane. `first_clash` is the first lift whose panel lands on the
// footprint, or the number of lifts if none does.
pub data Stand { place: Place, footprint: Rect, first_clash: Size }

pub spec fn Stand.is_on(self, job: Job) -> Bool {
  can_stand(job, @place)
    and @footprint == job.footprint(@place)
    and @first_clash <= job.panels.size
    and (@first_clash == job.panels.size or @footprint.overlaps(job.panels[@first_clash].placed))
    and every lift in 0..@first_clash { not @footprint.overlaps(job.panels[lift].placed) }
}

spec fn is_listed(job: Job, place: Place, stands: [Stand]) -> Bool {
  if can_stand(job, place) {
    any stand in stands { stand.place == place }
  }
}

pub spec fn lists_every_stand(job: Job, stands: [Stand]) -> Bool {
  (every stand in stands { stand.is_on(job) })
    and every place: Place { is_listed(job, place, stands) }
}

// Returns every place where the ground bears the crane, in reading order.
pub fn find_stands(job: Job) -> List<Stand> {
  claim lists_every_stand(job, result)

  survey = Survey.new(job.site)
  var stands = List<Stand>()
  for row in 0..job.site.rows.size {
    for column in 0..job.site.columns {
      invariant every place: Place {
        if place.cell.row < row or (place.cell.row == row and place.cell.column < column) {
          is_listed(job, place, stands)
        }
      }

      cell = Cell { column, row }
      if stand_at(job, survey, Place { cell, heading: :east_west }) is some(stand) {
        stands.push(stand)
      }

      if stand_at(job, survey, Place { cell, heading: :north_south }) is some(stand) {
        stands.push(stand)
      }
    }
  }

  stands
}

fn stand_at(job: Job, survey: Survey, place: Place) -> Stand? {
  proved require survey.site == job.site and job.site.has(place.cell)

  claim (result is not none) == can_stand(job, place)
  claim if result is some(stand) { stand.place == place and stand.is_on(job) }

  footprint = job.footprint(place)
  if not survey.bears(place.cell, footprint) { return none }

  Stand { place, footprint, first_clash: job.first_clash(footprint) }
}
