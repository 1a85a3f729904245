fn team(shares: [Shares]) -> Team {
  Team { name: "days", members: shares.map(count => Member { name: "someone", shares: count }) }
}

test "a spare cent goes to the first of equal members, and is reclaimed from them too" {
  portions = team([1, 1, 1]).portions(100, -10)
  expect portions.map(portion => portion.final_award) == [33.34, 33.33, 33.33]
  expect portions.map(portion => portion.balance) == [-3.34, -3.33, -3.33]
}

test "portions go by shares" {
  expect team([1, 2]).portions(100, 0).map(portion => portion.final_award) == [33.33, 66.67]

  largest = Int.max_value()
  expect team([largest, largest]).portions(1, 0).map(portion => portion.final_award) == [0.5, 0.5]
}
