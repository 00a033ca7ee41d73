test "it keeps what a sort would put first" (given: List<Rank>) {
  var ranks = [no_rank; 16]
  for rank in given { insert(edit ranks, rank) }

  expect ranks[..] == (given.sorted() + [no_rank; 16])[..16]
}
