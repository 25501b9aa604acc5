fn shortlisted(scores: [Int]) -> List<Int> {
  matches = List.filled_by(scores.size, i => Candidate { id: SearchId(i), score: scores[i] })
  shortlist(matches).map(candidate => candidate.score)
}

test "a weak match is shortlisted only if it nearly ties with a promising one" {
  expect shortlisted([]) == []
  expect shortlisted([9, 9]) == []
  expect shortlisted([7, 10]) == [7, 10]
  expect shortlisted([40, 7, 8, 11]) == [40, 8, 11]
  expect shortlisted([20, 20]) == [20, 20]
}
