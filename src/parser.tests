import random
import ./mistakes { BadPlan, Mistake }
import ./plain/plans { Change, Service }
import ./plain/reading
import ./plan { ServiceId }
import ./random_plans { layered_plan, small_plan, with_extras, without_stand_ins }
import ./window { Window }

const hour = "from 1970-01-01T00:00Z to 1970-01-01T01:00Z"

test "a plan may have comments, blank lines, CR LF and names that are declared later" {
  plan = parse(
    "change c {hour} stops a,b # why\r\n\n service app\tneeds a|b , app\nservice a\nservice b\n"
  )
  expected = plans.Plan {
    services: [
      Service { name: "app", needs: [[1, 2], [0]] },
      Service { name: "a", needs: [] },
      Service { name: "b", needs: [] },
    ],
    changes: [Change { name: "c", window: Window { start: 0, end: 3600 }, stops: [1, 2] }],
  }

  expect plan == expected.packed()
}

test "a comment begins at the start of a line or after a space" {
  comment = each("#", "#why", "# needs b", "## a#b")
  space = each(" ", "\t")
  lines = ["", "service a{space}", "service b needs a{space}", "change c {hour} stops a{space}"]
  expect parse("{comment}\n{lines.join("{comment}\n")}{comment}\n") == parse("{lines.join("\n")}\n")
}

fn mistake_in(line: Str) -> Mistake? {
  _ = parse("service a\nchange c {hour} stops a\n{line}\n") catch problem {
    if problem is :on_line(3, mistake) { return mistake }
    return none
  }

  none
}

test mistake_in {
  "servce b"                      => :unknown_statement
  "service"                       => :malformed_service
  "service b wants a"             => :malformed_service
  "service b needs"               => :missing_name
  "service b needs a,"            => :missing_name
  "service b needs a |"           => :missing_name
  "service b needs a b"           => :bad_name("a b")
  "service b,c"                   => :bad_name("b,c")
  "service b\u{1b}"               => :bad_name("b\u{1b}")
  "service b#1 needs a"           => :bad_name("b#1")
  "service b needs a#1, a"        => :bad_name("a#1")
  "service b needs a,#1"          => :bad_name("#1")
  "service #1"                    => :malformed_service
  "change d#1 {hour} stops a"     => :bad_name("d#1")
  "change d {hour} stops a#1"     => :bad_name("a#1")
  "# why\rservice b"              => :hidden_line
  "service b needs a # why\r\r\n" => none
  "service a"                     => :declared_twice("a")
  "service b needs a | a"         => :listed_twice("a")
  "service b needs b | a"         => :own_alternative("b")
  "service b needs b, a | b"      => :own_alternative("b")
  "service bé needs a|bé"         => :own_alternative("bé")
  "service b needs b, a, b"       => none
  "service b needs A"             => :unknown_service("A")
  "change d {hour}"               => :malformed_change
  "change d {hour} stops"         => :missing_name
  "change d {hour} stops a|a"     => :bad_name("a|a")
  "change d {hour} stops b"       => :unknown_service("b")
  "change c {hour} stops a"       => :declared_twice("c")
}

test "a freeze is refused for the same mistakes as a change" {
  expect mistake_in("freeze c {hour}") is none and mistake_in("freeze a {hour} for a # why") is none
  expect mistake_in("freeze {each(hour, "f", "f {hour} a", "f from 1970-01-01T00:00Z to")}")
    == :malformed_freeze
  expect mistake_in("freeze f|g {hour}") == :bad_name("f|g")
  expect mistake_in("freeze f from noon to 1970-01-01T00:00Z") == :bad_time("noon")
  expect mistake_in("freeze f from 1970-01-01T01:00Z to 1970-01-01T00:00Z") == :empty_freeze
  expect mistake_in("freeze f {hour} for") == :missing_name
  expect mistake_in("freeze f {hour} for a | a") == :bad_name("a | a")
  expect mistake_in("freeze f {hour} for a, b") == :unknown_service("b")
  expect mistake_in("freeze f {hour} for a,a") == :listed_twice("a")
  expect parse(
    "freeze f {hour} for a\nservice a\nfreeze f {hour}",
    each(1, 4096),
  ) fails BadPlan.on_line(3, :declared_twice("f"))
}

test "hours may have any spaces, and names that are keywords" {
  expect parse(
    "hours in\tFri-Mon  20:00-06:00 ,Sat 00:00-00:00 in UTC for for # why\r\nservice for\n"
  ) == parse("service for\nhours in Fri-Mon 20:00-06:00, Sat-Sat 00:00-00:00 in UTC for for\n")
}

test "hours need periods, a zone and a name of their own" {
  night = "Mon 20:00-06:00"
  malformed = each("", "h in UTC", "h {night}", "h {night} in", "h {night} in UTC a")
  expect mistake_in("hours {malformed}") == :malformed_hours
  expect mistake_in("hours h {night}, in UTC") == :bad_period("")
  expect mistake_in("hours h {night} in UTC for b") == :unknown_service("b")
  expect parse("freeze f {hour}\nservice a\nhours f {night} in UTC") fails BadPlan.on_line(
    3,
    :declared_twice("f"),
  )
}

test "a period's days and times are written in just one way" {
  days =
    "{each("mon", "Monday", "Mon-", "-Mon", "Mon-Tue-Wed", "Mon - Tue", "Mon Tue")} 20:00-06:00"
  times = "Mon {each("20:00", "6:00-07:00", "20:00-24:00", "20:60-21:00", "+1:00-02:00", "20:00:00-21:00")}"
  period = each(days, times)
  expect mistake_in("hours h {period} in UTC") == :bad_period(period)
}

test "a zone is one of IANA's" {
  name =
    each("London", "europe/london", "+01:00", "CET-1CEST", "../UTC", "Europe", "Europe/Londoné")
  expect mistake_in("hours h Mon 20:00-06:00 in {name}") == :unknown_zone(name)
}

test "slots can be rounded to just the numbers of minutes that divide an hour" {
  minutes = each(0..=121)
  line = "round slots to {minutes} minutes"
  if [1, 2, 3, 4, 5, 6, 10, 12, 15, 20, 30, 60].has(minutes) {
    expect parse("{line}\nservice a\n").rounding == 60 * minutes
  } else {
    expect mistake_in(line) == :malformed_rounding
  }
}

test "a window needs real times, in order" {
  expect mistake_in("change d from 2027-01-16T22:00 to 2027-01-16T23:00Z stops a")
    == :bad_time("2027-01-16T22:00")
  end = each("2027-01-16T21:00Z", "2027-01-16T22:00Z", "2027-01-16T23:00+01:00")
  expect mistake_in("change d from 2027-01-16T22:00Z to {end} stops a") == :empty_window
}

expect parse("# nothing\n") fails BadPlan.no_services
expect parse([u8(255)]) fails BadPlan.not_utf8

fn expect_plain_reading(input: [u8], chunk_size: Size) {
  expected = reading.parse(input) catch problem {
    _ = parse(input, chunk_size) catch found {
      expect found == problem
      return
    }

    panic("the plain version refuses it: {problem.message()}")
  }

  expect parse(input, chunk_size) == expected.packed()
}

const scraps: List<Text> = [
  " ",
  "  ",
  "\t",
  "\r",
  "\u{c}",
  "\u{b}",
  "\n",
  "\r\n",
  "#",
  " # note, a | b",
  " # note\u{2028}service s1",
  ",",
  "|",
  "é",
  "\u{a0}",
  "\u{feff}",
  "\u{7f}",
  "\u{0}",
  "\u{202e}",
  "0",
  "1",
  "s1",
  ", s0",
  " | s1",
  " needs ",
  " stops ",
  "\nservice s1\n",
  "\nservice né\nservice x needs né | s0 , né\n",
  "\nchange c1 {hour} stops s0\n",
  "\nservice a-name-that-is-longer-than-one-block-of-bytes\n",
  "\nchange ",
  "\nservice ",
  " for ",
  " in ",
  "\nmargin 5 minutes\n",
  "\nround slots to 5 minutes\n",
  "-",
  "\nfreeze r0 {hour}\n",
]

test "a damaged plan is read or refused just as the plain version would" (seed: u64) {
  drawn = small_plan(seed)
  var rng = random.new(seed)
  valid = without_stand_ins(drawn)
  with_rules = with_extras(valid, seed, freezes: true, margin: true, hours: true)
  rounded = with_extras(valid, seed, freezes: true, margin: true, hours: true, rounding: true)
  var input = each(drawn, valid, with_rules, rounded).text().into_bytes()
  for _ in 0..rng.between(0, 4) {
    var at = rng.between(0, input.size)
    if rng.chance(0.6) {
      at += input[at..].find_or_end(if rng.chance(0.5) { ' ' } else { '\n' })
    }

    if rng.chance(0.05) { at = 0 }
    removed = if rng.chance(0.7) { 0 } else { min(rng.between(1, 6), input.size - at) }
    added = if rng.chance(0.03) {
      [u8(0xc3)].list()
    } else {
      copy scraps[rng.below(scraps.size)].bytes
    }

    input.replace_range(at, at + removed, added)
  }

  expect_plain_reading(input, rng.between(1, 400))
  expect_plain_reading(input[..rng.between(0, input.size)], rng.between(1, 400))
}

test "a repeat is found in a list of any length" {
  size = each(2, 16, 17, 18, 40)
  names = List.filled_by(size, id => "s{id}")
  services = names.map(name => "service {name}\n").join("")
  repeat = each("", " | s0", " | s{size - 1}")
  expect_plain_reading("{services}service all needs {names.join(" | ")}{repeat}\n", 4096)
}

test "only the first line may begin with a byte order mark" {
  input = each("\u{feff}service a", "\u{feff}", "\u{feff}\u{feff}service a", "\n\u{feff}service a")
  expect_plain_reading("{input}{each("", "\n")}", each(1, 2, 4096))
}

// A plan is never taken for another. This doesn't use the plain version, which could share a slip.
fn expect_whole_or_refused(input: Str, plan: plans.Plan, chunk_size: Size) {
  found = parse(input, chunk_size) catch _ { return }
  expect found == plan.packed()
}

test "a plan is read in full or refused, whatever is in a name" (seed: u64, odd: Char) {
  var rng = random.new(seed), plan = without_stand_ins(small_plan(seed))
  id = rng.below(plan.services.size)
  name = copy plan.services[id].name
  for char in List.filled_by(128, byte => Char(u8(byte))) + [odd] {
    // A space would make two words of it.
    if char.is_space() { continue }
    for ending in ["", "1"] {
      plan.services[id].name = "{name}{char}{ending}"
      expect_whole_or_refused(plan.text(), plan, rng.between(1, 400))
    }
  }
}

// These are all that Unicode has. An editor may show any of them as the end of a line.
const line_breaks: List<Text> = [
  "\n",
  "\r\n",
  "\r",
  "\u{b}",
  "\u{c}",
  "\u{85}",
  "\u{2028}",
  "\u{2029}",
]

test "a plan is read in full or refused, however its lines end" (seed: u64) {
  var rng = random.new(seed), input = ""
  plan = without_stand_ins(small_plan(seed))
  odd_break = each(line_breaks)
  for line in plan.text().lines() {
    comment = ["", " #", " # café"][rng.below(3)]
    is_odd = rng.chance(0.15)
    input.add("{line}{comment}{if is_odd { odd_break[..] } else { "\n" }}")
  }

  expect_whole_or_refused(input, plan, rng.between(1, 400))
  if odd_break.ends_with("\n") { expect parse(input) == plan.packed() }
}

// The lines are shuffled among blank ones and comments, so a service's position isn't its line.
fn expect_stand_in_refused(edit rng: random.Rng, plan: plans.Plan, name: Str) {
  var lines = plan.text().lines().map(line => "{line}") + ["", "# service {name}"]
  rng.shuffle(edit lines)
  at = lines.find_where(line => line.starts_with("service {name} ")) else panic("it has needs")
  _ = parse(lines.join("\n"), rng.between(1, 400)) catch problem {
    expect problem.message() == "line {at + 1}: '{name}' can't be one of its own alternatives"
    return
  }

  panic("it's accepted with '{lines[at]}'")
}

test "a service may need itself, but can't join the alternatives of any of its needs" (seed: u64) {
  var rng = random.new(seed)
  plan = without_stand_ins(each(small_plan(seed), layered_plan(seed)))
  expect parse(plan.text()) == plan.packed()
  for id, service in plan.services {
    for at, need in service.needs {
      if need == [ServiceId(id)] { continue }
      place = rng.between(0, need.size)
      var slipped = copy plan
      slipped.services[id].needs[at] = need[..place] + [ServiceId(id)] + need[place..]
      expect_stand_in_refused(edit rng, slipped, service.name)
    }
  }
}
