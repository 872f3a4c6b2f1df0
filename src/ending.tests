import ./fixtures { entries }

fn last_words(glee: Int) -> List<Text> {
  var page = Page.new()
  write(edit page, glee)
  entries(page)
}

test "the ending gives the rank, and the glee that the next one would have taken" {
  expect last_words(0)[2..] == [
    "Sir Ambrose goes home with an accurate map. It is a sad day for everyone.",
    "",
    "Seven floods, and 0 glee. Your pod is remembered as: Large Pink Fish.",
    "With 1 more, it would have been: Local Nuisance.",
  ]

  expect last_words(9_400).last() == "With 600 more, it would have been: Scientific Scandal."
  expect last_words(15_000).last() == "With 3000 more, it would have been: Law of Nature."
  expect last_words(18_000).last()
    == "Seven floods, and 18000 glee. Your pod is remembered as: Law of Nature."
}
