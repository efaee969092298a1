test "a story needs only an id, a title and an author" {
  expect parse(`[{"id":"1","title":"T","author":"Ann"}]`)
    == [Story { id: "1", title: "T", author: "Ann" }]
  expect parse(`[{"id":"1","title":"T","author":" "}]`) fails json.Error { path: "[0].author", .. }
}

test "a misspelled or repeated field can't lose a warning" {
  fields = each(`"warning":["gore"]`, `"warnings":["gore"],"warnings":[]`)
  expect parse(`[{"id":"1","title":"T","author":"Ann",` + fields + "}]") fails json.Error { .. }
}

test "two stories can't share an id" {
  expect parse(
    `[{"id":"1","title":"T","author":"Ann"},{"id":"1","title":"U","author":"Bo"}]`
  ) fails RepeatedId { id: "1" }
}
