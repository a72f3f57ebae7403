const seed_crop = Bloom {
  species_id: 1,
  variety_id: 1,
  flowering: Span { first: 10, last: 20 },
  square: Point { x: 0, y: 0, z: 0 },
  isolation_m: 330,
}

// With the margin, this is at the very edge of the seed crop's distance.
const relative = Bloom {
  species_id: 1,
  variety_id: 2,
  flowering: Span { first: 20, last: 30 },
  square: Point { x: 300, y: 0, z: 400 },
  isolation_m: none,
}

test "one shared day at the edge of the distance is a threat" {
  expect threat(relative, seed_crop) == Span { first: 20, last: 20 }
  expect threat(Bloom { ..relative, variety_id: none }, seed_crop) is not none
}

test "a crop is harmless if it's later, further, unrelated or the same variety" {
  for source in [
    Bloom { ..relative, flowering: Span { first: 21, last: 30 } },
    Bloom { ..relative, square: Point { x: 300, y: 1, z: 400 } },
    Bloom { ..relative, species_id: 2 },
    Bloom { ..relative, variety_id: 1 },
  ] {
    expect threat(source, seed_crop) is none
  }
}

test "a crop that isn't saved for seed can't be harmed" {
  expect threat(seed_crop, relative) is none
}
