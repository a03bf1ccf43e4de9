const vocabulary: List<Text> = ["ka", "kalu", "lumi", "tor"]

test "one word divides, and so do several in any order" {
  expect divides(vocabulary, each("ka", "kalu", "torka", "kakaka", "lumitorkalu"))
}

test "a letter left over anywhere spoils it" {
  expect not divides(vocabulary, each("k", "kal", "rka", "kattor", "mi"))
}

test "neither the longest nor the shortest first word is always right" {
  expect divides(vocabulary, "kalumi")
  expect divides(vocabulary, "kalutor")
}
