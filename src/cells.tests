fn values_in(text: Str) -> List<Text> {
  var at: Size = 0, values = List<Text>()
  _ = scan_row(text, edit at, (_, start, _) => values.push(value_of(cell_at(text, start))))
  values
}

test "a row's cells are found" {
  expect values_in("a,,\"b,\"\"c\"\"\n\",\"\"\r\nd") == ["a", "", "b,\"c\"\n", ""]
  expect values_in("a,") == ["a", ""]
}

test "a stray quote or CR is refused" {
  expect values_in(each("a\"b", "\"a\"b", "\"a", "\"a\"\"", "a\rb", "a\r")) fails Irregular {}
}
