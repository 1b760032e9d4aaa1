test "a billing's code reads back" (billing: Billing) {
  expect Billing.from_code(billing.code()) == billing
}

test "a code that names no match is refused" {
  code = each("", "warm_up", "warm_up-", "warm_up-0", "warm_up-10000", "warm_up-x", "final-1")
  expect Billing.from_code(code) is none
}
