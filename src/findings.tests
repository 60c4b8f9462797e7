expect verdict_on([]) == :within_limits
expect verdict_on([:report_expired]) == :insufficient_information
expect verdict_on([:report_expired, :pilot_not_approved]) == :outside_limits

test "verdicts are ranked, with the unknown in the middle" {
  (good, bad) = each(
    (Verdict.within_limits, Verdict.insufficient_information),
    (Verdict.insufficient_information, Verdict.outside_limits),
  )
  expect better(good, bad) == good and better(bad, good) == good
  expect worse(good, bad) == bad and worse(bad, good) == bad
}

test "a finding's figures are named in its JSON" {
  expect json.encode(Finding.tailwind(Compared { actual: 5.1, limit: 5 }))
    == `{"condition":"tailwind","actual":5.1,"limit":5.0}`
  expect json.encode(Finding.weight_off_table(Reading { actual: 1999 }))
    == `{"condition":"weight_off_table","actual":1999}`
}
