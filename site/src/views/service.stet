// The main screen: one kind of day, with its buses and its lines.
import icons { Icon }
import ../desk
import ../viewing
import ../wording
import ./day_chart { DayChart, RoutePicker }
import ./day_picker { DayPicker }
import ./editor
import ./moment { MomentPanel }
import ./route_card { RouteCard }

pub view Service() {
  if desk.plan.services.is_empty() {
    <section class="panel empty">
      <Icon name={icons.route}/>
      <h2>"Start with a route"</h2>
      <p>"Give its terminals and its length. Then add a line for each period in which it runs."</p>
      <AddRoute/>
    </section>
    return
  }
  <div class="overview">
    <DayPanel/>
    <MomentPanel/>
  </div>
  <header class="row routes-heading">
    <h2>"Routes and their lines {viewing.day.phrase}"</h2>
    <AddRoute/>
  </header>
  for service in desk.plan.services key service.route.name { <RouteCard route={service.route}/> }
}

view AddRoute() {
  <button class="primary" on.click={editor.open(:route(none))}>
    <Icon name={icons.plus}/>"Add a route"
  </button>
}

view DayPanel() {
  <section class="panel day">
    <header>
      <hgroup>
        <h2>"Buses on the road"</h2>
        <p class="peak">{peak_sentence()}</p>
      </hgroup>
      <DayPicker/>
    </header>
    <DayChart/>
    <RoutePicker/>
    <small class="muted">
      "Stripes are two routes that share their buses. Pale buses are finishing a trip or its rest after their route has stopped. Drag across the chart to see any moment."
    </small>
  </section>
}

fn peak_sentence() -> Text {
  (needed, fleet) = (viewing.peak.buses, desk.budget.fleet)
  if needed == 0 { return "Nothing runs {viewing.day.phrase} yet." }
  peak = "The peak is {wording.buses(needed)}, at {viewing.peak.period.hours()}"
  if needed == fleet {
    "{peak}, and it sizes the fleet."
  } else {
    "{peak}, out of a fleet of {fleet}."
  }
}
