// The buses that are out through each kind of day, before and after a scenario.
import ../rules/chart { percent, profile_of, ticks_up_to }
import ../rules/period { Day, clock, minutes_a_day }
import ../rules/schedule { Schedule }

pub view BeforeAndAfter(before: Schedule, after: Schedule) {
  // The days share one scale, so that they can be compared.
  live top = max(1, max(before.fleet(), after.fleet()))

  <section class="profiles">
    <header>
      <h3>"Buses on the road"</h3>
      <p><span class="key before"></span>"Before" <span class="key after"></span>"After"</p>
    </header>
    for day in Day.all {
      <Profile day={day} before={before} after={after} top={@top}/>
    }
  </section>
}

view Profile(day: Day, before: Schedule, after: Schedule, top: Int) {
  <figure>
    <figcaption>
      <strong>{day.label}</strong>
      " Peak: {before.peak_on(day).buses} before, {after.peak_on(day).buses} after"
    </figcaption>
    <div class="plot" aria-hidden="true">
      for count in ticks_up_to(top) {
        <span class="bus-tick" style.bottom="{percent(count, top)}%">"{count}"</span>
      }
      for minute in 0..minutes_a_day by 240 {
        <span class="hour-tick" style.left="{percent(minute, minutes_a_day)}%">
          {clock(minute)}
        </span>
      }
      <svg viewBox="0 0 {minutes_a_day} {top}" preserveAspectRatio="none">
        <polygon class="before" points="0,{top} {points(before, day, top)} {minutes_a_day},{top}"/>
        <polyline class="after" points={points(after, day, top)}/>
      </svg>
    </div>
  </figure>
}

fn points(schedule: Schedule, day: Day, top: Int) -> Text {
  profile_of(schedule, day).map(((minute, buses)) => "{minute},{top - buses}").join(" ")
}
