// One visitor's day: where it starts and ends, when it's light, and what they'd like to see.
import json { Json }
import ./clock { Minute, Time }
import ./names { Name }
import ./roads { Vehicle }

pub type Rating = u16 where it >= 1
pub type VisitMinutes = u16 where it >= 1

pub data Span { opens: Minute, closes: Minute }

// The last three fields are the sight's times. An empty list allows no visit, and none allows any.
pub data Sight {
  name: Text,
  place: Text,
  minutes: VisitMinutes,
  rating: Rating,
  outdoor: Bool,
  open: List<Span>? = none,
  starts: List<Minute>? = none,
  booked: Minute? = none,
}

pub fn Sight.has_times(self) -> Bool {
  @open is not none or @starts is not none or @booked is not none
}

// What it means for a visit that begins then to keep to the sight's times.
pub spec fn Sight.is_within_times(self, start: Int) -> Bool {
  (if @open is some(spans) {
    any span in spans { span.opens <= start and start + @minutes <= span.closes }
  })
    and (if @starts is some(times) {
      any time in times { time == start }
    })
    and (if @booked is some(time) { time == start })
}

pub fn Sight.times_allow(self, start: Minute) -> Bool {
  claim result == @is_within_times(start)

  if @booked is some(time) and time != start { return false }
  if @starts is some(times) and not times.has(start) { return false }
  spans = @open else return true
  spans.any(span => span.opens <= start <= span.closes - @minutes)
}

pub data Day {
  vehicle: Vehicle,
  start: Text,
  leave: Minute,
  lodging: Text,
  arrive_by: Minute,
  sunrise: Minute,
  sunset: Minute,
  sights: List<Sight>,
}

// Each stop is an index into the day's sights.
pub spec fn Day.total_rating(self, stops: [Size]) -> Int {
  stops.sum(stop => if @sights.get(stop) is some(sight) { Int(sight.rating) } else { 0 })
}

// `outdoor` has no default, since a wrong guess would send someone out in the dark.
data SightForm { name: Name, place: Name?, minutes: VisitMinutes, rating: Rating, outdoor: Bool }

data DayForm {
  vehicle: Vehicle,
  start: Name,
  leave: Time,
  lodging: Name,
  arrive_by: Time,
  sunrise: Time,
  sunset: Time,
  sights: List<SightForm>,
}

DayForm is Json

pub type BadDay = arrives_before_leaving | sets_before_rising | listed_twice(Text)

pub BadDay is Shown {
  fn text(self) -> Text {
    match self {
      :arrives_before_leaving => "arrive_by is before leave (for 00:30 that night, write 24:30)"
      :sets_before_rising => "sunset is before sunrise (for 00:30 that night, write 24:30)"
      :listed_twice(name) => "{name} is listed twice, and a sight's rating counts only once"
    }
  }
}

pub fn parse(source: [u8]) -> Day {
  form = json.decode_strict<DayForm>(source)
  if form.arrive_by.minute < form.leave.minute { fail BadDay.arrives_before_leaving }
  if form.sunset.minute < form.sunrise.minute { fail BadDay.sets_before_rising }

  var seen = Set<Text>()
  for sight in form.sights {
    if not seen.add(sight.name.key()) { fail BadDay.listed_twice(sight.name.spelling) }
  }

  Day {
    vehicle: form.vehicle,
    start: form.start.spelling,
    leave: form.leave.minute,
    lodging: form.lodging.spelling,
    arrive_by: form.arrive_by.minute,
    sunrise: form.sunrise.minute,
    sunset: form.sunset.minute,
    sights: form.sights.map(sight => Sight {
      name: sight.name.spelling,
      place: (sight.place else sight.name).spelling,
      minutes: sight.minutes,
      rating: sight.rating,
      outdoor: sight.outdoor,
    }),
  }
}
