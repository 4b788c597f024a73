import ./rules/samples { sample_appeal }

test "an appeal is upheld only by the same answer, and overturned by any other" {
  earlier = Decision { ..sample_appeal, day: :goose_fair, answer: :rejected }
  expect appeal_result(earlier, :rejected) == "Upheld: it was Rejected on Goose Fair"
  expect appeal_result(earlier, each(Answer.approved, :undecided))
    == "Overturned: it was Rejected on Goose Fair"
}
