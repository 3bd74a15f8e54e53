import ./stories { Story }

test "every action in a quarrel gets a verdict" (seed: Int) {
  group = Story.random(seed, 30).group()
  expect group.verdicts.all(verdict => verdict is not :undecided)
}
