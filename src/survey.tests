import ./samples { bare_header }

test "rows and columns are sorted by name, and the readings follow their columns" {
  survey = Survey.parse(
    bare_header + "k3,Ridge,1,1,1\nf2,,1,1,1\nk2,Bay,1,1,1\nf1,,1,2,<3\nk1,Ridge,1,1,1"
  )
  expect survey.elements == ["Al", "Cs", "Fe"]
  expect survey.groups.map(group => group.name) == ["Bay", "Ridge"]
  expect survey.groups[1].sherds.map(sherd => sherd.name) == ["k1", "k3"]
  expect survey.fragments.map(fragment => fragment.name) == ["f1", "f2"]
  expect survey.fragments[0].readings == [:measured(2.0), :below_limit(3.0), :measured(1.0)]
  expect survey.fragments.map(fragment => fragment.has_substitutes()) == [true, false]
}

test "log ratios compare each element with the geometric mean, whatever the dilution" {
  fragment =
    Survey.parse(bare_header + each("f,,4,1,2", "f,,0.4,0.1,0.2", "f,,2.6,<1,1.3")).fragments[0]
  for i, expected in [0.5, 1.0, 2.0] {
    expect fragment.log_ratios()[i].exp().is_near(expected, 1e-12)
  }
}
