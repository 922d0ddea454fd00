// The values that a listing states, such as its color and size, and when they conflict.

// Attributes and names are numbered in the order in which they're printed.
pub data Value { attribute: u32, name: u32 }

Value is Ordered

// Whether they ascend, so that none is repeated and those of one attribute are together.
pub spec fn are_in_order(values: [Value]) -> Bool {
  every later in 0..values.size {
    every earlier in 0..later { values[earlier] < values[later] }
  }
}

pub spec fn are_same(a: [Value], b: [Value]) -> Bool {
  (every value in a { b.has(value) }) and every value in b { a.has(value) }
}

pub fn put_in_order(edit values: List<Value>) {
  claim are_in_order(values) and are_same(values, old values)

  values.sort()
  values.dedup()
}

pub spec fn states(values: [Value], attribute: u32) -> Bool {
  any value in values { value.attribute == attribute }
}

// Whether both state some attribute, and their sets of values for it aren't equal.
pub spec fn conflict(a: [Value], b: [Value]) -> Bool {
  (any value in a { states(b, value.attribute) and not b.has(value) })
    or any value in b { states(a, value.attribute) and not a.has(value) }
}

pub fn are_in_conflict(a: [Value], b: [Value]) -> Bool {
  proved require are_in_order(a), are_in_order(b)
  claim result == conflict(a, b)

  a.any(value => rules_out(b, value)) or b.any(value => rules_out(a, value))
}

fn rules_out(values: [Value], value: Value) -> Bool {
  proved require are_in_order(values)
  claim result == (states(values, value.attribute) and not values.has(value))

  at = values.partition_point(other => other < value)
  if at < values.size and values[at].attribute == value.attribute { return values[at] != value }
  at > 0 and values[at - 1].attribute == value.attribute
}

// How many different attributes the values have.
pub spec fn attribute_count(values: [Value]) -> Int {
  last = values.last() else return 0
  earlier = values[..values.size - 1]
  attribute_count(earlier) + Int(not states(earlier, last.attribute))
}

pub fn count_attributes(values: [Value]) -> Size {
  proved require are_in_order(values)
  claim result == attribute_count(values)

  var count: Size = 0
  for at, value in values {
    if at == 0 or values[at - 1].attribute != value.attribute { count += 1 }
  }

  count
}
