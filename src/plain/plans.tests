// A plan as plain records, which is how the tests and their models see one.
import tzdata
import zone { Zone }
import ../hours { Hours, Period }
import ../plan { ChangeId, ServiceId }
import ../window { Time, Window }

pub type Need = List<ServiceId> where it.size > 0
pub data Service { name: Text, needs: List<Need> }
pub data Change { name: Text, window: Window, stops: List<ServiceId> }
pub type Kind = freeze(Window) | hours(List<Period>, Zone)
pub data Rule { name: Text, kind: Kind, services: List<ServiceId> }

pub data Plan {
  services: List<Service>,
  changes: List<Change>,
  rules: List<Rule> = [],
  margin: Size = 0,
  rounding: Size = 1,
}

// Returns the same plan in the program's own form.
pub fn Plan.packed(self) -> plan.Plan {
  var packed = plan.Plan { margin: @margin, rounding: @rounding }
  for service in @services {
    packed.services.push(service.name)
    for need in service.needs { packed.needs.push(need) }
    packed.first_needs.push(u32(packed.needs.count()))
  }

  for change in @changes {
    packed.changes.push(change.name)
    packed.windows.push(change.window)
    packed.stops.push(change.stops)
  }

  for rule in @rules {
    packed.rule_names.push(rule.name)
    packed.scopes.push(rule.services)
    packed.rules.push(match rule.kind {
      :freeze(window) => :freeze(window)
      :hours(periods, clocks) => :hours(Hours(periods, clocks))
    })
  }

  packed
}

pub fn zone_named(name: Str) -> Zone { tzdata.load(name) else panic("no such zone") }

pub fn format_time(time: Time) -> Text {
  zone.format(if time % 60 == 0 { "%FT%RZ" } else { "%FT%TZ" }, Moment.from_seconds(time))
}

pub fn format_window(window: Window) -> Text {
  "from {format_time(window.start)} to {format_time(window.end)}"
}

pub const day_names: List<Text> = ["Mon", "Tue", "Wed", "Thu", "Fri", "Sat", "Sun"]

pub fn clock_text(minute: Int) -> Text { "{(minute / 60).zero_pad(2)}:{(minute % 60).zero_pad(2)}" }
