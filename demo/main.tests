test "the demo keeps the markup and hides the names" (seed: Int) {
  shared = anonymized(seed)
  expect shared.size == page.size and markup.all(part => shared.contains(part))
  expect not shared.contains(each("Kingfisher", "Zürich", "Соколова"))
}
