test "an old record keeps its stars, and then stars and ribbons each keep their own best" {
  var saved = json.decode<Records>(`{"stars": {"morning": 7}}`)
  expect saved.stars.get("morning") == 7 and saved.ribbons.get("morning") is none
  saved.note("morning", 5, 4)
  expect json.encode(saved) == `{"stars":{"morning":7},"ribbons":{"morning":4}}`
  saved.note("morning", 9, 1)
  expect json.encode(saved) == `{"stars":{"morning":9},"ribbons":{"morning":4}}`
}
