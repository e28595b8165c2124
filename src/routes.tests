import ./drawn { random_day }
import ./models { quickest_drive }
import ./samples { coast }

test "a drive takes the shortest way, and a place off the roads leads only to itself" {
  network = Network.of(coast())
  expect network.quickest_drives("Town", ["Hut", "Town", "Moon"]) == [some(35), some(0), none]
  expect network.quickest_drives("Moon", ["Town", "Moon"]) == [none, some(0)]
}

test "the quickest drives are the plain model's" (seed: u64) {
  (roads, day) = random_day(seed, 4)
  places = day.sights.map(sight => sight.place)
  for from in places {
    for at, minutes in Network.of(roads).quickest_drives(from, places) {
      expect minutes == quickest_drive(roads, none, from, places[at])
    }
  }
}
