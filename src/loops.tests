import ./helpers { themes_of }

fn loops_of(contents: [Str]) -> List<Text> {
  find(themes_of(contents)).map(chain => chain.map(name => "{name}").join(" "))
}

test "each loop is found once, without the names that lead into it" {
  expect loops_of(["in>c c>b b>d d>c also>b me>me out>nowhere"]) == ["b d c", "me"]
}

test "a loop can span themes, or lie in a parent" {
  expect loops_of(["a>b", "b>a x>y y>x"]) == ["a b", "x y"]
}

test "a nearer drawing or alias breaks a loop, but only for its variant" {
  expect loops_of(["b", "a>b b>a"]).is_empty()
  expect loops_of(["b>c", "a>b b>a"]).is_empty()
  expect loops_of([each("b:16:light", "b:16:dark"), "a>b b>a"]) == ["a b"]
}
