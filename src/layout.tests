test "a screen can be in both a row and a column" {
  layout = json.decode<Layout>(`{"rows": [["a/1"], ["a/2", "b/1"]], "columns": [["c/1", "b/1"]]}`)
  corner = ScreenId { machine: "b", number: 1 }
  expect layout.line_through(corner, :horizontal).map(id => "{id}") == ["a/2", "b/1"]
  expect layout.line_through(corner, :vertical).map(id => "{id}") == ["c/1", "b/1"]
  expect layout.line_through(ScreenId { machine: "a", number: 1 }, :vertical).is_empty()
}
