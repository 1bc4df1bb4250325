fn erupted(seed: Int, cone_count: Int) -> Island {
  var rng = random.new(seed)
  erupt(edit rng, cone_count)
}

test "a seed always raises the same island, and another seed a different one" {
  expect erupted(1, 4) == erupted(1, 4)
  expect erupted(1, 4).summits != erupted(2, 4).summits
}

test "each cone becomes a summit of a likely height" {
  cone_count = each(3, 4)
  summits = erupted(each(0..4), cone_count).summits
  expect summits.size == cone_count
  expect summits.all(summit => 350 <= summit.height <= 1000)
}

// A gap clue's advice relies on this. From 2.6 km out, a circle of 1,800 m spans under 88°.
test "summits keep near enough to the middle that no two ever stand 90° apart" {
  set_time_limit(2m)
  expect erupted(each(0..20), 6).summits.all(summit => summit.node.point().length() < 1800.0)
}
