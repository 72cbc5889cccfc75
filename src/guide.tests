test "the facts have a column for each contestant" {
  expect facts([3, 16, 47]) == [
    "              3  16  47",
    "  even        .  16   .",
    "  odd         3   .  47",
    "  threefold   3   .   .",
    "  prime       3   .  47",
    "  square      .  16   .",
    "  triangular  3   .   .",
    "  largest     .   .  47",
    "  smallest    3   .   .",
    "  middle      .  16   .",
    "  loneliest   .   .  47",
    "  digit sum   3   7  11",
  ]
}
