import ./clock { Minute }
import ./days { Sight }
import ./overruns { LateVisit }
import ./samples { coast, museum, trip_on, winter_day }

fn booked(place: Str, time: Minute) -> Sight { Sight { ..museum(place, 60, 1), booked: time } }

fn missed_among(sights: List<Sight>) -> Missed? {
  first_missed(trip_on(coast(), winter_day(sights)))
}

fn late(sight: Size, minutes: Int, last_start: Minute, lodging: Int = 0) -> Missed {
  visit = LateVisit { sight, minutes, last_start }
  Missed { sight, cause: :too_late(Overrun { worst_visit: visit, lodging }) }
}

test "bookings are taken in order of time, and may follow each other to the minute" {
  expect missed_among([booked("Falls", 680), booked("Town", 600)]) is none
  expect missed_among([booked("Falls", 679), booked("Town", 600)]) == late(0, 1, 679)
}

test "of two bookings at one time, the one that's listed later is missed" {
  expect missed_among([booked("Falls", 600), booked("Town", 600)]) == late(1, 80, 600)
}

test "a booking may be before the day begins" {
  expect missed_among([booked("Town", 539)]) == late(0, 1, 539)
}

test "the first booking that makes the lodging late is named, though a later one does too" {
  expect missed_among([booked("Town", 1100), booked("Beach", 971)])
    == Missed { sight: 1, cause: :too_late(Overrun { worst_visit: none, lodging: 1 }) }
}

test "a booking that's reached late is timed from the arrival, on to the lodging" {
  expect missed_among([booked("Town", 950), booked("Beach", 1000)]) == late(1, 60, 1000, 90)
}

test "the roads or the sight's own times may keep a booking out, but an earlier one comes first" {
  (sight, exclusion) = each<(Sight, Exclusion)>(
    (booked("Hut", 700), :closed([coast()[3]])),
    (booked("Fals", 700), :not_in_table),
    (Sight { ..booked("Town", 700), open: [] }, :shut),
    (Sight { ..booked("Town", 700), starts: [701] }, :no_start),
    (Sight { ..booked("Town", 659), outdoor: true }, :no_start_in_daylight),
  )
  expect missed_among([sight]) == Missed { sight: 0, cause: :excluded(exclusion) }
  expect missed_among([sight, booked("Town", 539)]) == late(1, 1, 539)
}
