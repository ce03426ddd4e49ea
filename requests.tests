// Request n is for the nth text, and is due at n seconds.
fn asking(texts: [Str]) -> Requests {
  var requests = Requests()
  for at, text in texts { _ = requests.start(Words.of(text), (at + 1) * 1s) }
  requests
}

test "a request that has finished is forgotten, and isn't canceled" {
  var requests = asking(["pa", "par"])
  expect requests.query_of(1) == Words.of("pa")
  requests.finish(1)
  expect requests.query_of(1) is none and not requests.are_asking(Words.of("pa"))
  requests.cancel_all()
  expect requests.take_canceled() == [2]
  expect requests.take_canceled() == []
}

test "a fourth request takes the place of the third" {
  var requests = asking(["pa", "par", "pari", "paris"])
  expect requests.take_canceled() == [3]
  expect requests.query_of(4) == Words.of("paris")
}

test "only requests that lead to the text are kept" {
  var requests = asking(["pa", "par", "pari"])
  requests.cancel_unless_leading_to(Words.of("parm"))
  expect requests.take_canceled() == [3]
}

test "requests are canceled when they're overtaken or overdue" {
  var requests = asking(["pa", "par", "pari"])
  requests.cancel_older_than(2)
  expect requests.take_canceled() == [1]
  expect requests.next_deadline() == 2s
  requests.cancel_overdue(2s)
  expect requests.take_canceled() == [2]
}
