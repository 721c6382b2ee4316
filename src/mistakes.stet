// What can be wrong with a plan.

pub type Mistake =
  | unknown_statement
  | malformed_service
  | malformed_change
  | malformed_hours
  | malformed_freeze
  | malformed_margin
  | second_margin
  | malformed_rounding
  | second_rounding
  | missing_name
  | bad_name(Text)
  | declared_twice(Text)
  | listed_twice(Text)
  | own_alternative(Text)
  | unknown_service(Text)
  | unknown_zone(Text)
  | bad_time(Text)
  | bad_period(Text)
  | empty_window
  | empty_freeze
  | hidden_line
  | unfinished_line

pub type BadPlan = not_utf8 | no_services | on_line(Int, Mistake)

pub fn BadPlan.message(self) -> Text {
  match self {
    :not_utf8 => "the plan isn't UTF-8"
    :no_services => "the plan has no services"
    :on_line(number, mistake) => "line {number}: {mistake.message()}"
  }
}

fn Mistake.message(self) -> Text {
  match self {
    :unknown_statement => "expected 'service', 'change', 'hours', 'freeze', 'margin' or 'round'"
    :malformed_service => "expected 'service NAME' or 'service NAME needs A, B | C'"
    :malformed_change => "expected 'change NAME from TIME to TIME stops A, B'"
    :malformed_hours => "expected 'hours NAME PERIOD, PERIOD in ZONE', and perhaps 'for A, B'"
    :malformed_freeze => "expected 'freeze NAME from TIME to TIME', and perhaps 'for A, B'"
    :malformed_margin => "expected 'margin N minutes', where N is a whole number from 0 to 1440"
    :second_margin => "a plan can only have one margin"
    :malformed_rounding => {
      "expected 'round slots to N minutes', where N is 1, 2, 3, 4, 5, 6, 10, 12, 15, 20, 30 or 60"
    }
    :second_rounding => "a plan can only have one 'round slots' line"
    :missing_name => "a name is missing"
    :bad_name(text) => "'{text}' isn't a name, which is one word without ',', '|' or '#'"
    :declared_twice(name) => "'{name}' is declared twice"
    :listed_twice(name) => "'{name}' is listed twice"
    :own_alternative(name) => "'{name}' can't be one of its own alternatives"
    :unknown_service(name) => "no service is named '{name}'"
    :unknown_zone(name) => "no time zone is named '{name}'"
    :bad_time(text) => "'{text}' isn't a time like 2027-01-16T22:00Z or 2027-01-16T23:00:30+01:00"
    :bad_period(text) => "'{text}' isn't a period like Sat 22:00-06:00 or Mon-Fri 00:00-23:59"
    :empty_window => "a window has to end after it starts"
    :empty_freeze => "a freeze has to end after it starts"
    :hidden_line => "a comment runs on past a line break that isn't LF or CR LF"
    :unfinished_line => "the last line has no line break, so the plan may have been cut short"
  }
}

pub fn check_name(name: Str) {
  if name.is_empty() { fail Mistake.missing_name }
  for char in name.chars {
    if char is ',' | '|' | '#' or char.is_space() or char.is_unsafe_to_print() {
      fail Mistake.bad_name(name)
    }
  }
}

// An editor may show what follows such a break as a line of the plan, so it mustn't be skipped.
pub fn hides_a_line(comment: [u8]) -> Bool {
  for char in (comment.trim_end().utf8() else panic("comments are UTF-8")).chars {
    if char is '\r' | '\u{b}' | '\u{c}' | '\u{85}' | '\u{2028}' | '\u{2029}' { return true }
  }

  false
}
