import ./examples { name_of }

test "case, outer spaces and the encoding of accents don't tell names apart" {
  expect name_of(" PRE\u{301} Vert\u{a0}").key == name_of("pr\u{e9} vert").key
  expect name_of("North Meadow").key != name_of("South Meadow").key
}

test "a name prints as it was spelled" { expect "{name_of(" North Meadow ")}" == "North Meadow" }

test "a blank name is refused" { expect Name.of(each("", " \t", "\u{a0}")) is none }
