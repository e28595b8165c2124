// Says what keeps a sight out of a tour.
import ./exclusions { Exclusion, could_visit }
import ./overruns { Overrun }
import ./trips { Trip }

pub type Obstacle =
  | excluded(Exclusion)         // The roads or its own times rule it out.
  | out_of_reach(Overrun)       // It doesn't fit even as the only stop.
  | no_room(at: Size, Overrun)  // It comes closest to fitting as this stop of the tour.

// This is what the obstacle has to mean, if it's given for leaving the sight out of these stops.
pub spec fn Obstacle.is_true_of(self, trip: Trip, stops: [Size], sight: Size) -> Bool {
  match self {
    :excluded(exclusion) => exclusion.is_true_of(trip, sight)
    :out_of_reach(overrun) => could_visit(trip, sight)
      and trip.overall_overrun([sight]) > 0
      and overrun.is_true_of(trip, [sight])
    :no_room(at, overrun) => could_visit(trip, sight)
      and trip.overall_overrun([sight]) == 0
      and at <= stops.size
      and overrun.is_true_of(trip, inserted(stops, sight, at))
      and every other in 0..=stops.size {
        0
          < trip.overall_overrun(inserted(stops, sight, at))
          <= trip.overall_overrun(inserted(stops, sight, other))
      }
  }
}

pub spec fn inserted(stops: [Size], sight: Size, at: Int) -> [Size] {
  if 0 <= at <= stops.size { stops[..at] + [sight] + stops[at..] } else { stops }
}

// Returns none if nothing keeps the sight from being inserted among these stops.
pub fn find(trip: Trip, stops: [Size], sight: Size) -> Obstacle? {
  claim if result is some(obstacle) { obstacle.is_true_of(trip, stops, sight) }
  claim if result is none {
    any at in 0..=stops.size { trip.overall_overrun(inserted(stops, sight, at)) == 0 }
  }

  if exclusions.find(trip, sight) is some(exclusion) { return :excluded(exclusion) }
  alone = Overrun.of(trip, [sight])
  if alone.overall() > 0 { return :out_of_reach(alone) }

  var tries = List<Overrun>()
  for at in 0..=stops.size {
    invariant tries.size == at
    invariant every done, tried in tries { tried.is_true_of(trip, inserted(stops, sight, done)) }

    tries.push(Overrun.of(trip, stops[..at] + [sight] + stops[at..]))
  }

  closest = tries.find_min_by(tried => tried.overall()) else panic("there's at least one position")
  if tries[closest].overall() == 0 { none } else { :no_room(closest, tries[closest]) }
}
