import ./names { Name }

test "a loop of any length is written with every name, and then its first again" {
  size = each(1..=40)
  var expected = ""
  for n in 0..size { expected.add("n{n} -> ") }
  expect describe_loop(List.filled_by(size, n => Name("n{n}"))) == "{expected}n0"
}

test describe_more {
  1    => "and 1 more"
  1234 => "and 1,234 more"
}
