test "sizes may come in any order, but there must be one" {
  expect Resource("memory", [8, 2, 8, 4]).sizes == [2, 4, 8]
  expect Resource("memory", []) fails NoSizes { resource: "memory" }
}
