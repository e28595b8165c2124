// One visitor's day: where it starts and ends, when it's light, and what they'd like to see.
import json { Json, RawJson }
import ./clock { Minute, Time, minute_count, show }
import ./names { Name }
import ./roads { Vehicle }

pub type Rating = u16 where it >= 1
pub type VisitMinutes = u16 where it >= 1

pub data Span { opens: Minute, closes: Minute }

pub Span is Shown, FromText {
  fn text(self) -> Text { "{show(@opens)}-{show(@closes)}" }

  fn read(text: Str) -> Span? {
    (opens, some(closes)) = text.cut('-') else return none
    Span { opens: (try Time.read(opens)).minute, closes: (try Time.read(closes)).minute }
  }
}

// The last three fields are the sight's times. An empty list allows no visit, and none allows any.
pub data Sight {
  name: Text,
  place: Text,
  minutes: VisitMinutes,
  rating: Rating,
  outdoor: Bool,
  open: List<Span>? = none,
  starts: List<Minute>? = none,
  booked: Minute? = none,
}

pub fn Sight.has_times(self) -> Bool {
  // Only a sight with no times could be visited whenever one liked.
  claim result == not every start in -1..minute_count { @is_within_times(start) }

  @open is not none or @starts is not none or @booked is not none
}

pub fn Sight.is_booked(self) -> Bool { @booked is not none }

// What it means for a visit that begins then to keep to the sight's times.
pub spec fn Sight.is_within_times(self, start: Int) -> Bool {
  (if @open is some(spans) {
    any span in spans { span.opens <= start and start + @minutes <= span.closes }
  })
    and (if @starts is some(times) {
      any time in times { time == start }
    })
    and (if @booked is some(time) { time == start })
}

pub fn Sight.times_allow(self, start: Minute) -> Bool {
  claim result == @is_within_times(start)

  if @booked is some(time) and time != start { return false }
  if @starts is some(times) and not times.has(start) { return false }
  spans = @open else return true
  spans.any(span => span.opens <= start <= span.closes - @minutes)
}

pub data Day {
  vehicle: Vehicle,
  start: Text,
  leave: Minute,
  leave_later: Bool = false,  // If it's true, `leave` is the earliest that they could set off.
  lodging: Text,
  arrive_by: Minute,
  sunrise: Minute,
  sunset: Minute,
  sights: List<Sight>,
}

// Each stop is an index into the day's sights.
pub spec fn Day.total_rating(self, stops: [Size]) -> Int {
  stops.sum(stop => if @sights.get(stop) is some(sight) { Int(sight.rating) } else { 0 })
}

// `outdoor` has no default, since a wrong guess would send someone out in the dark.
data SightForm {
  name: Name,
  place: Name?,
  minutes: VisitMinutes,
  rating: Rating,
  outdoor: Bool,
  // These are read once the name is known, so that any mistake in them can name the sight.
  open: RawJson?,
  starts: RawJson?,
  booked: RawJson?,
}

pub table TimesField | form: Str {
  open               | `a list of spans from 00:00 to 47:59, such as ["10:00-12:00", "13:00-17:00"]`
  starts             | `a list of times from 00:00 to 47:59, such as ["10:00", "14:00"]`
  booked             | `a time from 00:00 to 47:59, such as "13:00"`
}

data DayForm {
  vehicle: Vehicle,
  start: Name,
  leave: Time,
  leave_later: Bool?,
  lodging: Name,
  arrive_by: Time,
  sunrise: Time,
  sunset: Time,
  sights: List<SightForm>,
}

DayForm is Json

pub type BadDay =
  | arrives_before_leaving
  | sets_before_rising
  | listed_twice(Text)
  | bad_times(sight: Text, TimesField)
  | times_out_of_order(sight: Text, TimesField)

pub BadDay is Shown {
  fn text(self) -> Text {
    match self {
      :arrives_before_leaving => "arrive_by is before leave (for 00:30 that night, write 24:30)"
      :sets_before_rising => "sunset is before sunrise (for 00:30 that night, write 24:30)"
      :listed_twice(name) => "{name} is listed twice, and a sight's rating counts only once"
      :bad_times(sight, field) => "{sight}: \"{field.name}\" must be {field.form}"
      :times_out_of_order(sight, field) =>
        "{sight}: each time in \"{field.name}\" must be later than the one before it"
    }
  }
}

fn SightForm.decoded<T: Json + Owned>(self, field: TimesField, written: RawJson?) -> T? {
  (try written).decode<T?>() catch _ { fail BadDay.bad_times(@name.spelling, field) }
}

fn SightForm.check_order(self, field: TimesField, times: [Minute]) {
  for at in 1..times.size {
    if times[at] <= times[at - 1] { fail BadDay.times_out_of_order(@name.spelling, field) }
  }
}

fn SightForm.sight(self) -> Sight {
  open = @decoded<List<Span>>(:open, @open)
  if open is some(spans) {
    @check_order(:open, spans.flat_map(span => [span.opens, span.closes]))
  }

  starts = @decoded<List<Time>>(:starts, @starts).map(times => times.map(time => time.minute))
  if starts is some(times) { @check_order(:starts, times) }

  Sight {
    name: @name.spelling,
    place: (@place else @name).spelling,
    minutes: @minutes,
    rating: @rating,
    outdoor: @outdoor,
    open,
    starts,
    booked: @decoded<Time>(:booked, @booked)?.minute,
  }
}

pub fn parse(source: [u8]) -> Day {
  form = json.decode_strict<DayForm>(source)
  if form.arrive_by.minute < form.leave.minute { fail BadDay.arrives_before_leaving }
  if form.sunset.minute < form.sunrise.minute { fail BadDay.sets_before_rising }

  var seen = Set<Text>()
  for sight in form.sights {
    if not seen.add(sight.name.key()) { fail BadDay.listed_twice(sight.name.spelling) }
  }

  Day {
    vehicle: form.vehicle,
    start: form.start.spelling,
    leave: form.leave.minute,
    leave_later: form.leave_later else false,
    lodging: form.lodging.spelling,
    arrive_by: form.arrive_by.minute,
    sunrise: form.sunrise.minute,
    sunset: form.sunset.minute,
    sights: form.sights.map(sight => sight.sight()),
  }
}
