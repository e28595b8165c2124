// Words a plan for the visitor, or the reason that there's none.
import ./bookings { Missed }
import ./clock { show }
import ./days { Day }
import ./exclusions { Exclusion }
import ./itinerary { Itinerary, Step }
import ./obstacles { Obstacle }
import ./overruns { Overrun }
import ./planner { NoPlan, Plan }

pub fn text(plan: Plan) -> Text { "{timetable(plan.chosen)}\n{totals(plan)}{omissions(plan)}" }

fn totals(plan: Plan) -> Text {
  "Enjoyment with this plan: {summary(plan.chosen)}\n"
    + "With the old nearest-next planner: {summary(plan.nearest_next)}\n"
}

fn summary(itinerary: Itinerary) -> Text {
  names = itinerary.stops().map(stop => itinerary.day.sights[stop].name)
  stops = if names.is_empty() { "no stops" } else { names.join(", ") }
  "{itinerary.enjoyment()} ({stops})"
}

fn timetable(itinerary: Itinerary) -> Text {
  day = itinerary.day
  var output = "From {day.start} to {day.lodging} by {day.vehicle}, "
  output.add("with daylight from {show(day.sunrise)} to {show(day.sunset)}\n\n")

  var now = day.leave
  if day.leave_later and itinerary.steps.first() is some(first) and first.start > day.leave {
    now = first.start
    output.add("{show(now)}        Set off from {day.start}, ")
    output.add("{now - day.leave} min later than {show(day.leave)}\n")
  }

  for step in itinerary.steps {
    if step.start > now {
      output.add("{show(now)}-{show(step.start)}  {wait_before(day, step)}\n")
    }

    output.add("{show(step.start)}-{show(step.end)}  {instruction(itinerary, step)}\n")
    now = step.end
  }

  output + "{show(now)}        At the lodging in {day.lodging}, due by {show(day.arrive_by)}\n"
}

fn wait_before(day: Day, step: Step) -> Text {
  :visit(index) = step.action else panic("each drive begins as soon as it can")
  sight = day.sights[index]
  if sight.outdoor and step.start == day.sunrise { return "Wait for daylight" }
  event = if sight.starts is none and sight.booked is none { "opens" } else { "starts" }
  "Wait until {sight.name} {event}"
}

fn instruction(itinerary: Itinerary, step: Step) -> Text {
  match step.action {
    :drive(index) => "Drive road {itinerary.roads[index].name} to {step.to}"
    :visit(index) => {
      sight = itinerary.day.sights[index]
      setting = if sight.outdoor { "outdoors" } else { "indoors" }
      mark = if sight.is_booked() { ", booked" } else { "" }
      "Visit {sight.name} ({setting}, rated {sight.rating}{mark})"
    }
  }
}

// Lists the highest rated first, since those are the ones that the visitor will ask about.
fn omissions(plan: Plan) -> Text {
  if plan.omissions.is_empty() { return "" }
  sights = plan.chosen.day.sights
  stops = plan.chosen.stops()
  var output = "\nLeft out:\n"
  for omission in plan.omissions.sorted_by(each => -Int(sights[each.sight].rating)) {
    sight = sights[omission.sight]
    output.add("- {sight.name} (rated {sight.rating}): ")
    output.add("{why_omitted(plan.chosen.day, stops, omission.sight, omission.obstacle)}.\n")
  }

  output
}

pub fn no_plan(day: Day, reason: NoPlan) -> Text {
  match reason {
    :cut_off => "no road that's open to a {day.vehicle} leads from {day.start} to {day.lodging}"
    :too_far(arrival) => "even with no stops, you would reach {day.lodging} "
      + "{arrival - day.arrive_by} min after {show(day.arrive_by)}"
    :booking(missed) => missed_booking(day, missed)
  }
}

fn missed_booking(day: Day, missed: Missed) -> Text {
  sight = day.sights[missed.sight]
  time = sight.booked else panic("only a booked sight is missed")
  cause = match missed.cause {
    :excluded(exclusion) => why_excluded(day, missed.sight, exclusion)
    :too_late(overrun) => consequence(day, missed.sight, overrun)
  }

  "the booking for {sight.name} at {show(time)} can't be kept: {cause}"
}

fn why_omitted(day: Day, stops: [Size], sight: Size, obstacle: Obstacle) -> Text {
  match obstacle {
    :excluded(exclusion) => why_excluded(day, sight, exclusion)
    :out_of_reach(overrun) => "even as the only stop, {consequence(day, sight, overrun)}"
    :no_room(at, overrun) => {
      position = if at == 0 {
        "as the first stop"
      } else {
        "after {day.sights[stops[at - 1]].name}"
      }

      "with the other stops in the same order, at best, {position}, "
        + consequence(day, sight, overrun)
    }
  }
}

fn why_excluded(day: Day, sight: Size, exclusion: Exclusion) -> Text {
  match exclusion {
    :not_in_table => "{day.sights[sight].place} isn't in the road table"
    :not_linked => "no road in the table leads there from {day.start}"
    :closed(roads) => "every way there is closed to a {day.vehicle}: "
      + roads.map(road => "road {road.name} between {road.from} and {road.to}").join(", ")
    :shut => "it's shut today"
    :no_start => "no visit of {day.sights[sight].minutes} min fits its times"
    :no_start_in_daylight =>
      "no visit of {day.sights[sight].minutes} min fits its times in daylight"
  }
}

fn consequence(day: Day, added: Size, overrun: Overrun) -> Text {
  var effects = List<Text>()
  if overrun.worst_visit is some(late) {
    visit = if late.sight == added { "it" } else { day.sights[late.sight].name }
    effects.push(match late.last_start {
      some(last) =>
        "you would reach {visit} {late.minutes} min after its last possible start ({show(last)})"
      none => "{visit} would end {late.minutes} min after sunset"
    })
  }

  if overrun.lodging > 0 {
    effects.push("you would reach the lodging {overrun.lodging} min late")
  }

  effects.join(", and ")
}
