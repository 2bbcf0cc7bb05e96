fn call_over(path: List<Text>, kbps: Kbps) -> Call {
  Call { request: Request { name: "call", from: "ann", to: "bo", kbps }, path }
}

test "a call is counted on each of its links, until it's removed" {
  var ledger = Ledger.new()
  ledger.add(CallId(1), call_over(["a", "b"], 64))
  ledger.add(CallId(2), call_over(["b", "c"], 500))
  expect ["a", "b", "c", "d"].map(link => ledger.reserved(link)) == [64, 564, 500, 0]

  expect ledger.remove(CallId(1)) == call_over(["a", "b"], 64)
  expect ledger.remove(CallId(1)) is none
  expect ["a", "b", "c"].map(link => ledger.reserved(link)) == [0, 500, 500]
}

test "a link that's crossed twice carries the call twice" {
  var ledger = Ledger.new()
  ledger.add(CallId(1), call_over(["a", "b", "a"], 64))
  expect ledger.reserved("a") == 128
  _ = ledger.remove(CallId(1))
  expect ledger.reserved("a") == 0
}
