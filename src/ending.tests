import ./fixtures { printed }

test "the ending gives the rank, and the glee that the next one would have taken" {
  expect printed((edit page) => write(edit page, 0))[2..] == [
    "Sir Ambrose goes home with an accurate map. It is a sad day for everyone.",
    "",
    "Seven floods, and 0 glee. Your pod is remembered as: Large Pink Fish.",
    "With 1 more, it would have been: Local Nuisance.",
  ]

  expect printed((edit page) => write(edit page, 9_400)).last()
    == "With 600 more, it would have been: Scientific Scandal."
  expect printed((edit page) => write(edit page, 15_000)).last()
    == "With 3000 more, it would have been: Law of Nature."
  expect printed((edit page) => write(edit page, 18_000)).last()
    == "Seven floods, and 18000 glee. Your pod is remembered as: Law of Nature."
}
