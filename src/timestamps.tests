import ./plain/plans

fn format_time(time: Time) -> Text {
  var text = List<u8>()
  write_time(edit text, time)
  text.utf8_lossy()
}

test parse_time {
  "1970-01-01T00:01Z"              => 60
  "1970-01-01T01:00:07+01:00"      => 7
  "1969-12-31T23:59Z"              => -60
  "9999-12-31T23:59:59Z"           => 253_402_300_799
  "9999-12-31T23:59-01:00"         => none
  "2027-01-16T22:00"               => none
  "2027-01-16"                     => none
  "2027-02-29T22:00Z"              => none
  "2027-01-16T22:00:00.5Z"         => none
  "2027-01-16T22:00:00.000000001Z" => none
  ""                               => none
}

test "a time is printed as the plain version prints it" (time: Time) {
  expect format_time(time) == plans.format_time(time)
  expect format_time(time - time.floor_mod(60)) == plans.format_time(time - time.floor_mod(60))
}

test format_time {
  60 => "1970-01-01T00:01Z"
  61 => "1970-01-01T00:01:01Z"
}

test "a printed time reads back the same" (time: Time) {
  expect parse_time(format_time(time)) == time
}

test "the usual form is read as any other is" (time: Time, place: u8, byte: u8, digit: u8) {
  usual = plans.format_time(time - time.floor_mod(60))
  expect parse_usual_time(usual) == parse_time(usual) or usual.contains("-02-29T")

  var damaged = copy usual.bytes
  damaged[place % usual_time_size] = each(byte, '0' + digit % 10)
  if parse_usual_time(damaged) is some(found) { expect parse_time(damaged.utf8_lossy()) == found }
}

test "the usual form agrees around each kind of leap year" {
  year = each("0000", "0001", "0004", "0100", "1900", "2000", "2027", "2028", "9999")
  day = each("01-01", "02-28", "03-01", "12-31", "04-31", "02-30", "00-01", "13-01", "01-00")
  expect parse_usual_time("{year}-{day}T23:59Z") == parse_time("{year}-{day}T23:59Z")
}
