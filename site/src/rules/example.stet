// The invented city that a first visit opens with.
import ./line { Gap, Line, RoundTrip }
import ./period { Day, Period }
import ./plan { Plan }
import ./route { Distance, Route }
import ./suggestions { next_color }

pub fn example_plan() -> Plan {
  var plan = Plan("Santa Lucía del Valle (an example)")
  add(edit plan, "R1", "Zócalo", "Universidad", 18.4, [
    line(:weekday, "05:30-09:00", 74, 10),
    line(:weekday, "09:00-16:00", 64, 15),
    line(:weekday, "16:00-19:30", 76, 12),
    line(:weekday, "19:30-22:30", 56, 20),
    line(:saturday, "06:00-22:00", 60, 15),
    line(:sunday, "07:00-21:00", 56, 30),
  ])
  add(edit plan, "R2", "Zócalo", "Central de Autobuses", 13.2, [
    line(:weekday, "05:30-09:00", 58, 10),
    line(:weekday, "09:00-16:00", 48, 20),
    line(:weekday, "16:00-19:30", 54, 12),
    line(:weekday, "19:30-23:00", 44, 20),
    line(:saturday, "07:00-20:00", 47, 15),
    line(:sunday, "07:00-22:00", 44, 30),
  ])
  add(edit plan, "R3", "Mercado de Abastos", "Hospital General", 21, [
    line(:weekday, "05:00-10:00", 88, 15),
    line(:weekday, "10:00-21:00", 78, 20),
    line(:saturday, "05:00-15:00", 84, 20),
    line(:sunday, "06:00-16:00", 72, 30),
  ])
  add(edit plan, "R4", "Mercado de Abastos", "Las Palmas", 15.6, [
    line(:weekday, "06:30-09:30", 60, 15),
    line(:weekday, "09:30-17:00", 56, 30),
    line(:weekday, "17:00-21:30", 62, 20),
    line(:saturday, "08:00-18:00", 54, 30),
  ])
  add(edit plan, "R5", "Central de Autobuses", "Parque Industrial", 26.5, [
    line(:weekday, "05:00-06:30", 70, 30),
    line(:weekday, "13:00-15:30", 80, 15),
    line(:weekday, "21:30-23:30", 64, 20),
  ])
  plan
}

fn line(day: Day, hours: Str, round_trip: RoundTrip, gap: Gap) -> Line {
  Line { period: Period.written(day, hours), round_trip, gap }
}

fn add(edit plan: Plan, name: Str, from: Str, to: Str, distance: Distance, lines: [Line]) {
  {
    plan.add_route(Route { name, from, to, distance, color: next_color(plan) })
    plan.put_lines(name, lines)
  } catch _ {
    panic("the example breaks a rule")
  }
}
