// A plan as plain records, which is how the tests and their models see one.
import tzdata
import zone { Zone }
import ../hours { Hours, Period }
import ../plan { ChangeId, ServiceId }
import ../window { Time, Window }

pub type Need = List<ServiceId> where it.size > 0
pub data Service { name: Text, needs: List<Need> }
pub data Change { name: Text, window: Window, stops: List<ServiceId> }
pub type Kind = freeze(Window) | hours(List<Period>, Zone)
pub data Rule { name: Text, kind: Kind, services: List<ServiceId> }

pub data Plan {
  services: List<Service>,
  changes: List<Change>,
  rules: List<Rule> = [],
  margin: Size = 0,
  rounding: Size = 1,
}

// Returns the same plan in the program's own form.
pub fn Plan.packed(self) -> plan.Plan {
  var packed = plan.Plan { margin: @margin, rounding: @rounding }
  for service in @services {
    packed.services.push(service.name)
    for need in service.needs { packed.needs.push(need) }
    packed.first_needs.push(u32(packed.needs.count()))
  }

  for change in @changes {
    packed.changes.push(change.name)
    packed.windows.push(change.window)
    packed.stops.push(change.stops)
  }

  for rule in @rules {
    packed.rule_names.push(rule.name)
    packed.scopes.push(rule.services)
    packed.rules.push(match rule.kind {
      :freeze(window) => :freeze(window)
      :hours(periods, clocks) => :hours(Hours(periods, clocks))
    })
  }

  packed
}

// Returns the lines that an office would write for it.
pub fn Plan.text(self) -> Text {
  var text = ""
  for service in @services {
    needs = service.needs.map(need => need.map(id => @services[id].name).join(" | "))
    text.add("service {service.name}{if needs.size > 0 { " needs " } else { "" }}")
    text.add("{needs.join(", ")}\n")
  }

  for change in @changes {
    stops = change.stops.map(id => @services[id].name).join(", ")
    text.add("change {change.name} {format_window(change.window)} stops {stops}\n")
  }

  if @margin > 0 { text.add("margin {@margin / 60} minutes\n") }
  if @rounding > 1 { text.add("round slots to {@rounding / 60} minutes\n") }
  for rule in @rules {
    text.add(match rule.kind {
      :freeze(window) => "freeze {rule.name} {format_window(window)}"
      :hours(periods, clocks) => {
        "hours {rule.name} {periods.map(period_text).join(", ")} in {clocks.name() else "?"}"
      }
    })

    scope = rule.services.map(id => @services[id].name).join(", ")
    text.add(if scope.is_empty() { "\n" } else { " for {scope}\n" })
  }

  text
}

fn period_text(period: Period) -> Text {
  var text = copy day_names[period.first_day]
  if period.last_day != period.first_day { text.add("-{day_names[period.last_day]}") }
  "{text} {clock_text(period.start)}-{clock_text(period.end)}"
}

pub fn zone_named(name: Str) -> Zone { tzdata.load(name) else panic("no such zone") }

pub fn format_time(time: Time) -> Text {
  zone.format(if time % 60 == 0 { "%FT%RZ" } else { "%FT%TZ" }, Moment.from_seconds(time))
}

pub fn format_window(window: Window) -> Text {
  "from {format_time(window.start)} to {format_time(window.end)}"
}

pub const day_names: List<Text> = ["Mon", "Tue", "Wed", "Thu", "Fri", "Sat", "Sun"]

pub fn clock_text(minute: Int) -> Text { "{(minute / 60).zero_pad(2)}:{(minute % 60).zero_pad(2)}" }
