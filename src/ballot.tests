fn winner_of(listings: [(CuratorId, FolderId?)]) -> FolderId? {
  var ballot = Ballot.new()
  for (curator, folder) in listings { ballot.record(curator, folder) }
  ballot.winner()
}

test "two curators outvote one who lists the site three times" {
  expect winner_of([(0, 7), (0, 7), (0, 7), (1, 8), (2, 8)]) == 8
}

test "a curator's vote is for their first folder" {
  expect winner_of([(0, none), (0, 7), (0, 8), (0, 8)]) == 7
}

test "a tie goes to the earliest curator" {
  expect winner_of([(0, 8), (1, 7), (2, 7), (3, 8)]) == 8
  expect winner_of([(0, 9), (1, 7), (2, 8), (3, 8), (4, 7)]) == 7
}

test "a listing outside any folder is no vote" {
  expect winner_of([(0, none), (1, none), (2, 7)]) == 7
  expect winner_of([(0, none)]) is none
  expect winner_of([]) is none
}
