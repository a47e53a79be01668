test "an excerpt has the first entries, and counts the others" {
  entries: List<Int> = [7, 3, 7]
  expect of(entries, 1) == Excerpt { shown: [7], more: 2 }
  expect of(entries, 2) == Excerpt { shown: [7, 3], more: 1 }
  expect of(entries, each(3, 4, Int.max_value())) == Excerpt { shown: entries, more: 0 }
  expect of(entries, none) == Excerpt { shown: entries, more: 0 }
  expect of(List<Int>(), 1) == Excerpt { shown: [], more: 0 }
}
