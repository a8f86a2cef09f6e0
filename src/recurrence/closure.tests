import ./examples { closed, date, mowing, name_of }

test "a closure includes its first and last days" {
  rule = mowing(:fixed, "1 day", "2027-01-01")
  nesting = closed("2027-04-01", "2027-04-30")
  expect nesting.forbids(rule, date(each("2027-04-01", "2027-04-30")))
  expect not nesting.forbids(rule, date(each("2027-03-31", "2027-05-01", "2028-04-10")))
}

test "a closure applies only to the work that it bars" {
  rule = mowing(:fixed, "1 day", "2027-01-01")
  nesting = closed("2027-04-01", "2027-04-30")
  expect not nesting.applies_to(Rule { ..rule, work: :inspection })
  expect not Closure { ..nesting, bars: :inspection }.applies_to(rule)
  expect Closure { ..nesting, bars: :all }.applies_to(Rule { ..rule, work: each(Work.all) })
}

test "a closure applies only at its site, however that is capitalized" {
  rule = mowing(:fixed, "1 day", "2027-01-01")
  nesting = closed("2027-04-01", "2027-04-30")
  expect nesting.applies_to(Rule { ..rule, site: name_of("MEADOW") })
  expect not nesting.applies_to(Rule { ..rule, site: name_of("Pond") })
}
