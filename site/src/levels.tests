test "a billing's code reads back" (billing: Billing) {
  expect Billing.from_code(billing.code()) == billing
}

test "a code that names no match is refused" {
  code = each("", "warm_up", "warm_up-", "warm_up-0", "warm_up-10000", "warm_up-x", "final-1")
  expect Billing.from_code(code) is none
}

test "an address that was sent before still names the same match" {
  expect Level.all.map(level => Billing { level, number: 9999 }.code())
    == ["warm_up-9999", "undercard-9999", "main_event-9999", "title_night-9999"]
}

test "there's a match before and after each, except at the ends" {
  (first, last) =
    (Billing { level: :main_event, number: 1 }, Billing { level: :main_event, number: 9999 })
  expect first.plus(1) == Billing { level: :main_event, number: 2 } and first.plus(-1) is none
  expect last.plus(-1) == Billing { level: :main_event, number: 9998 } and last.plus(1) is none
}
