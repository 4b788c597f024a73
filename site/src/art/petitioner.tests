import ../rules/proposals

test "every plea fits on a placard" {
  for proposal in proposals.all {
    lines = wording.wrap(proposal.plea, placard_columns)
    expect lines.size <= 3 and lines.all(line => line.char_count() <= placard_columns)
    expect lines.join(" ") == proposal.plea
  }
}
