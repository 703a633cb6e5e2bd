import ./scenario { parse }

type Small = Int where 1 <= it <= 25

test "an invented scenario is valid, and has the sizes that were asked for" (
  laptops: Small,
  recordings: Small,
  days: Small,
  seed: Int,
) {
  scenario = parse(invent(Sizes { laptops, recordings: recordings - 1, days }, seed))
  expect scenario.device_names.size == laptops + 1
  expect scenario.recordings.size == recordings - 1 and scenario.last_day == days
}

test "the seed decides the scenario" {
  sizes = Sizes { laptops: 5, recordings: 5, days: 5 }
  expect invent(sizes, 1) == invent(sizes, 1) and invent(sizes, 1) != invent(sizes, 2)
}
