// The values that a listing states, such as its color and size, and when they conflict.

// Attributes and names are numbered in the order in which they're printed.
pub data Value { attribute: u32, name: u32 }

Value is Ordered

// So none is repeated, and those of one attribute are together.
pub spec fn are_in_order(values: [Value]) -> Bool {
  every later in 0..values.size {
    every earlier in 0..later { values[earlier] < values[later] }
  }
}

pub spec fn are_same(a: [Value], b: [Value]) -> Bool {
  (every value in a { b.has(value) }) and every value in b { a.has(value) }
}

pub fn put_in_order(edit values: List<Value>) {
  claim are_in_order(values) and are_same(values, old values)

  values.sort()
  values.dedup()
}
