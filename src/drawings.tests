import ./model

fn chosen_file(
  drawings: [Drawing],
  size: IconSize,
  scale: Scale = 1,
  variant: Variant = :light,
) -> Text? {
  choose(drawings, Form { size, scale, variant })?.file
}

test "the right size and scale win, and then the nearest in pixels" {
  drawings = [
    Drawing { file: "16", size: 16 },
    Drawing { file: "32", size: 32 },
    Drawing { file: "16@2", size: 16, scale: 2 },
    Drawing { file: "64", size: 64 },
  ]
  expect chosen_file(drawings, 16) == "16"
  expect chosen_file(drawings, 16, 2) == "16@2"
  expect chosen_file(drawings, 32) == "32"
  expect chosen_file(drawings, 20) == "16"
  expect chosen_file(drawings, 32, 2) == "64"
  expect chosen_file(drawings, 48) == "64"  // It's better to shrink than to stretch.
  expect chosen_file(drawings, 65_535, 65_535) == "64"
}

test "a scalable drawing covers its range at any scale, but a fixed one is preferred" {
  scalable = Drawing { file: "any", size: 24, max_size: 96 }
  drawings = [scalable, Drawing { file: "48", size: 48 }, Drawing { file: "16", size: 16 }]
  expect chosen_file(drawings, 48) == "48"
  expect chosen_file(drawings, each(22, 24, 47, 96, 200), each(1, 3)) == "any"
  expect scalable.fits(Form { size: each(24, 96), scale: 2, variant: :dark })
  expect not scalable.fits(Form { size: each(23, 97), scale: 1, variant: :dark })
}

test "a drawing for one variant is preferred there, and is never used for the other" {
  dark = Drawing { file: "dark", size: 16, variant: :dark }
  both = Drawing { file: "both", size: 16 }
  expect chosen_file([both, dark], 16, variant: :dark) == "dark"
  expect chosen_file([both, dark], 16, variant: :light) == "both"
  expect chosen_file([dark], 16, variant: :light) is none
  expect chosen_file([dark, Drawing { file: "24", size: 24 }], 24, variant: :dark) == "24"
}

test "a tie goes to the first file by name, in either order" {
  (a, b) = (Drawing { file: "a", size: 16 }, Drawing { file: "b", size: 16 })
  expect chosen_file([a, b], 16) == "a"
  expect chosen_file([b, a], 16) == "a"
}

// These are few and close together, so that they tie in every way.
fn small_drawings() -> List<Drawing> {
  var all = List<Drawing>()
  for size in 1..=4 {
    for scale in 1..=2 {
      for max_size in [none, IconSize.of(size), IconSize.of(5)] {
        for variant in [none, some(Variant.light), some(Variant.dark)] {
          for file in ["a", "b"] {
            all.push(Drawing { file: FilePath(file), size, scale, max_size, variant })
          }
        }
      }
    }
  }

  all
}

test "of any two small drawings, it chooses as a plain model does" {
  form = Form { size: each(1, 2, 3, 6), scale: each(1, 2), variant: each(Variant.all) }
  all = small_drawings()
  for a in all {
    for b in all { expect choose([a, b], form) == model.choose([a, b], form) }
  }
}

test "a drawing that makes no sense is refused as it's read" {
  text = each(
    `{"file": "a", "size": 0}`,
    `{"file": "a", "size": 16, "scale": 0}`,
    `{"file": "a", "size": 16, "max_size": 8}`,
    `{"file": "a", "size": 16, "variant": "blue"}`,
    `{"file": "../a", "size": 16}`,
  )
  expect json.try_decode<Drawing>(text) is none
}
