import ../rules/flight { Launch }

test "a sign says whether its village is addressed, waiting, served or has no mail" {
  var today = Day(1)
  first = today.round.orders[0]
  expect today.release(Launch { address: first.village, settings: first.solution })
  today.advance(10_000)
  standings = [Village.pumice_green, :gull_quay, :windlass, :ashby].map(
    it => standing_of(it, today, :gull_quay)
  )
  expect standings == [:served, :addressed, :waiting, :no_mail]
}
