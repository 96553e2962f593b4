import ./helpers { finished, planned }

// The fox is 27 squares by 18, and a hen is 10 by 11.
const fox = finished(:fox, 30, 20)

test "a fox frightens a hen four squares away on any side, but not one that's five away" {
  for (left, top) in [(61, 20), (16, 20), (30, 42), (30, 5), (61, 42)] {
    expect mood_of(finished(:hen, left, top), [fox]) == :frightened
  }

  for (left, top) in [(62, 20), (15, 20), (30, 43), (30, 4), (61, 43)] {
    expect mood_of(finished(:hen, left, top), [fox]) == :steady
  }
}

test "a fox that lacks one stitch frightens nobody" {
  almost = Figure { ..fox, stitched: fox.size() - 1 }
  expect mood_of(finished(:hen, 58, 20), [almost]) == :steady
}

test "a heart cheers a hen, but doesn't make up for a fox" {
  (hen, heart) = (finished(:hen, 58, 20), finished(:heart, 70, 20))
  expect mood_of(hen, [hen, heart]) == :lively
  expect mood_of(hen, [hen, heart, fox]) == :frightened
}

test "help goes one way, and only between finished figures" {
  (sheep, dog) = (finished(:sheep, 0, 0), finished(:sheepdog, 15, 0))
  expect mood_of(sheep, [sheep, dog]) == :lively and mood_of(dog, [sheep, dog]) == :steady
  expect mood_of(sheep, [planned(:sheepdog, 15, 0)]) == :steady
  expect mood_of(planned(:sheep, 0, 0), [dog]) == :unfinished
}

test "these are all the patterns that help another" {
  var pairs = List<Text>()
  for source in Pattern.all {
    helped = Pattern.all.filter(target => effect_of(source, target) == :helps)
    if not helped.is_empty() {
      pairs.push("{source.name}: {helped.map(target => target.name).join(" ")}")
    }
  }

  expect pairs == [
    "heart: hen",
    "beehive: cornflower marigold poppy bramble",
    "oak: moth",
    "bramble: fox",
    "sheepdog: sheep",
    "cottage: wheel",
  ]
}
