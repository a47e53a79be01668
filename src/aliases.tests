import ./helpers { themes_of }

test "the nearest theme that knows a name decides" {
  lineage = themes_of(["a>x b c c>x", "a b>y d"])
  expect look_up(lineage, "a", :light) == :alias("x")
  expect look_up(lineage, "b", :light) == :drawn(0)
  expect look_up(lineage, "c", :light) == :drawn(0)
  expect look_up(lineage, "d", :light) == :drawn(1)
  expect look_up(lineage, "e", :light) == :absent
}

test "a drawing for the other variant hides nothing" {
  lineage = themes_of(["a:16:dark a>x b:16:dark", "b"])
  expect look_up(lineage, "a", :dark) == :drawn(0)
  expect look_up(lineage, "a", :light) == :alias("x")
  expect look_up(lineage, "b", :light) == :drawn(1)
}

test "a trail goes through any theme, to a drawing, a dead end or a loop" {
  lineage = themes_of(["a>b c p>q x>y z>y", "b>c c y>z"])
  expect follow(lineage, "a", :light) == Trail { names: ["a", "b", "c"], end: :drawn(0) }
  expect follow(lineage, "p", :light) == Trail { names: ["p", "q"], end: :absent }
  expect follow(lineage, "x", :light) == Trail { names: ["x", "y", "z"], end: :alias("y") }
}
