import random
import ./helpers { Depth, Fact, SmallForm, Word, lineage_of, themes_from, themes_of }
import ./model
import ./worlds

fn describe(contents: [Str], name: Name, read_count: Int = 9, variant: Variant = :light) -> Text {
  form = Form { size: 16, scale: 1, variant }
  outcome = resolve(lineage_of(themes_of(contents), read_count), Request { name, form })
  label = outcome.status(form).label
  if outcome is :found(pick) { "{label} t{pick.theme}/{pick.drawing.file}" } else { label }
}

test "the artist's drawing wins, even at the wrong size" {
  expect describe(["a", "a"], "a") == "own t0/a"
  expect describe(["a:32", "a"], "a") == "wrong size t0/a:32"
  expect describe(["", "", "a"], "a") == "borrowed t2/a"
  expect describe(["b", "c"], "a") == "missing"
}

test "a variant that the artist hasn't drawn is borrowed" {
  expect describe(["a:16:light", "a"], "a", variant: :dark) == "borrowed t1/a"
}

test "an alias's target is looked up from the artist's theme" {
  expect describe(["a>b", "a b"], "a") == "borrowed t1/b"
  expect describe(["b", "a>b b"], "a") == "own t0/b"
}

test "a name is shortened only when no theme has it" {
  expect describe(["a a-b", "a-b-c"], "a-b-c") == "borrowed t1/a-b-c"
  expect describe(["a a-b", ""], "a-b-c") == "generic t0/a-b"
  expect describe(["a>x x", ""], "a-b-c") == "generic t0/x"
  expect describe(["a", "a-b"], "a-b-c") == "borrowed t1/a-b"
}

test "a broken alias hides neither a parent's drawing nor a shorter name" {
  expect describe(["a>b", "a"], "a") == "borrowed t1/a"
  expect describe(["a>b", "b>a a"], each("a", "b")) == "borrowed t1/a"
  expect describe(["a a-b>a-b"], "a-b") == "generic t0/a"
}

test "what depends on an unread theme is unknown, and the rest isn't" {
  contents = ["a b>a c>d e>e", "f", "a-b"]
  expect describe(contents, each("a-b", "c", "e", "x"), 2) == "unknown"
  expect describe(contents, each("a", "b"), 1) == "own t0/a"
  expect describe(contents, "f", 2) == "borrowed t1/f"
}

// ## Against a plain model

// Compares the whole outcome and its status, after each theme is read.
fn compare_with_model(all: [Theme], request: Request) {
  for count in 1..=all.size {
    expected = if count < all.size {
      model.early_outcome_of(all[..count], request)
    } else {
      model.outcome_of(all, request)
    }

    outcome = resolve(lineage_of(all, count), request)
    expect outcome == expected
    expect outcome.status(request.form) == model.status_of(expected, request.form)
  }
}

test "matches a plain model" (facts: List<Fact>, word: Word, small: SmallForm) {
  compare_with_model(themes_from(facts), Request { name: Name(word.text), form: small.form() })
}

test "matches a plain model on crowded themes" (seed: u32) {
  var rng = random.new(seed)
  for _ in 0..30 {
    compare_with_model(worlds.random_themes(edit rng, 3), worlds.random_request(edit rng))
  }
}

test "reading more themes never changes an answer" (
  facts: List<Fact>,
  read_count: Depth,
  word: Word,
  small: SmallForm,
) {
  all = themes_from(facts)
  request = Request { name: Name(word.text), form: small.form() }
  early = resolve(lineage_of(all, read_count), request)
  expect early is :unknown or early == resolve(lineage_of(all), request)
}
