type Small = Int where 0 <= it < 3

fn values_of(pairs: [(Small, Small)]) -> List<Value> {
  var values =
    pairs.map(((attribute, name)) => Value { attribute: u32(attribute), name: u32(name) })
  put_in_order(edit values)
  values
}

test "two colors conflict with one of them, but not with both or with none" {
  both = values_of([(0, 0), (0, 1)])
  expect are_in_conflict(both, values_of([(0, each(0, 1))]))
  expect not are_in_conflict(both, values_of([(0, 1), (1, 2), (0, 0)]))
  expect not are_in_conflict(both, values_of([(1, 0)]))
}

test "listings conflict if both have a set for an attribute, and the sets differ" (
  a: List<(Small, Small)>,
  b: List<(Small, Small)>,
) {
  expected = [0, 1, 2].any(attribute => {
    in_a = Set.of(a.filter(pair => pair.0 == attribute))
    in_b = Set.of(b.filter(pair => pair.0 == attribute))
    in_a.size > 0 and in_b.size > 0 and in_a != in_b
  })

  expect are_in_conflict(values_of(a), values_of(b)) == expected
}

test "an attribute counts once, however many values it has" (pairs: List<(Small, Small)>) {
  expect count_attributes(values_of(pairs)) == Set.of(pairs.map(pair => pair.0)).size
}
