test "a quota's message gives its limit" {
  quota = each(Quota.all)
  expect "{quota.message}".contains(" {quota.limit.with_commas()} ")
}
