import ./plain/plans { Change, Service }

const hour = "from 1970-01-01T00:00Z to 1970-01-01T01:00Z"

test "a plan may have comments, blank lines, CR LF and names that are declared later" {
  plan = parse(
    "change c {hour} stops a,b # why\r\n\n service app\tneeds a|b , app\nservice a\nservice b"
  )
  expected = plans.Plan {
    services: [
      Service { name: "app", needs: [[1, 2], [0]] },
      Service { name: "a", needs: [] },
      Service { name: "b", needs: [] },
    ],
    changes: [Change { name: "c", window: Window { start: 0, end: 3600 }, stops: [1, 2] }],
  }

  expect plan == expected.packed()
}

fn mistake_in(line: Str) -> Mistake? {
  _ = parse("service a\nchange c {hour} stops a\n{line}") catch problem {
    if problem is :on_line(3, mistake) { return mistake }
    return none
  }

  none
}

test mistake_in {
  "servce b"                  => :unknown_statement
  "service"                   => :malformed_service
  "service b wants a"         => :malformed_service
  "service b needs"           => :missing_name
  "service b needs a,"        => :missing_name
  "service b needs a |"       => :missing_name
  "service b needs a b"       => :bad_name("a b")
  "service b,c"               => :bad_name("b,c")
  "service b\u{1b}"           => :bad_name("b\u{1b}")
  "service a"                 => :declared_twice("a")
  "service b needs a | a"     => :listed_twice("a")
  "service b needs A"         => :unknown_service("A")
  "change d {hour}"           => :malformed_change
  "change d {hour} stops"     => :missing_name
  "change d {hour} stops a|a" => :bad_name("a|a")
  "change d {hour} stops b"   => :unknown_service("b")
  "change c {hour} stops a"   => :declared_twice("c")
}

test "a window needs real times, in order" {
  expect mistake_in("change d from 2027-01-16T22:00 to 2027-01-16T23:00Z stops a")
    == :bad_time("2027-01-16T22:00")
  end = each("2027-01-16T21:00Z", "2027-01-16T22:00Z", "2027-01-16T23:00+01:00")
  expect mistake_in("change d from 2027-01-16T22:00Z to {end} stops a") == :empty_window
}

expect parse("# nothing\n") fails BadPlan.no_services
expect parse([u8(255)]) fails BadPlan.not_utf8
