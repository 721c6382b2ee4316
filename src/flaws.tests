import ./parser

// Each line has a mistake of a later rank than the next, so the last that's given has to win.
const lines: List<Text> = [
  "service db needs db | a",
  "service b needs nowhere",
  "service a",
  "# January\rservice c",
]

test "a flaw wins over those of later ranks, though they're on earlier lines" {
  count = each(1..=lines.size)
  input = "service a\n{lines[..count].join("\n")}\n# cut sho"
  _ = parser.parse(input, each(1, 4096)) catch problem {
    expect problem is :on_line(line, _) and line == 1 + count
    return
  }

  panic("it's accepted")
}

test "of two mistakes on one line, the one in its list wins over a repeated name" {
  change = "change c from 2027-01-16T22:00Z to 2027-01-16T23:00Z stops"
  expect parser.parse("service a\n{change} a\n{change} b\n") fails BadPlan.on_line(
    3,
    :unknown_service("b"),
  )
}
