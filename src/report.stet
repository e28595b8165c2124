// Words a plan for the visitor.
import ./clock { show }
import ./itinerary { Itinerary, Step }
import ./planner { Plan }

pub fn text(plan: Plan) -> Text { "{timetable(plan.chosen)}\n{totals(plan)}" }

fn totals(plan: Plan) -> Text {
  "Enjoyment with this plan: {summary(plan.chosen)}\n"
    + "With the old nearest-next planner: {summary(plan.nearest_next)}\n"
}

fn summary(itinerary: Itinerary) -> Text {
  var names = List<Text>()
  for step in itinerary.steps {
    if step.action is :visit(index) { names.push(itinerary.day.sights[index].name) }
  }

  stops = if names.is_empty() { "no stops" } else { names.join(", ") }
  "{itinerary.enjoyment()} ({stops})"
}

fn timetable(itinerary: Itinerary) -> Text {
  day = itinerary.day
  var output = "From {day.start} to {day.lodging} by {day.vehicle}, "
  output.add("with daylight from {show(day.sunrise)} to {show(day.sunset)}\n\n")

  var now = day.leave
  for step in itinerary.steps {
    if step.start > now {
      output.add("{show(now)}-{show(step.start)}  Wait for daylight\n")
    }

    output.add("{show(step.start)}-{show(step.end)}  {instruction(itinerary, step)}\n")
    now = step.end
  }

  output + "{show(now)}        At the lodging in {day.lodging}, due by {show(day.arrive_by)}\n"
}

fn instruction(itinerary: Itinerary, step: Step) -> Text {
  match step.action {
    :drive(index) => "Drive road {itinerary.roads[index].name} to {step.to}"
    :visit(index) => {
      sight = itinerary.day.sights[index]
      setting = if sight.outdoor { "outdoors" } else { "indoors" }
      "Visit {sight.name} ({setting}, rated {sight.rating})"
    }
  }
}
