import ./ledger { Kbps, Request }

type Books { ledger: Ledger = Ledger.new(), rosters: Rosters = Rosters.new(), admitted: Int = 0 }

fn Books.admit(edit self, path: List<Text>, kbps: Kbps, priority: Priority) -> CallId {
  @admitted += 1
  call = Call { request: Request { name: "call", from: "ann", to: "bo", kbps, priority }, path }
  @rosters.add(CallId(@admitted), call, @ledger)
  @ledger.add(CallId(@admitted), call)
  CallId(@admitted)
}

fn Books.last_in_line(edit self, priority: Priority, kbps: Int) -> List<CallId> {
  @rosters.last_in_line("a", priority, kbps, @ledger)
}

fn Books.ids_kept(self) -> Int { @rosters.by_link.values().sum(roster => roster.ids.size) }

test "the lowest and newest calls are last in line, and only as many are found as it takes" {
  var books = Books {}
  older = books.admit(["a"], 10, :low)
  normal = books.admit(["a", "b", "a"], 10, :normal)
  newer = books.admit(["b", "a"], 10, :low)
  _ = [books.admit(["b"], 10, :low), books.admit(["a"], 10, :high)]

  expect books.last_in_line(:high, 0).is_empty()
  expect books.last_in_line(:high, 10) == [newer]
  expect books.last_in_line(:high, 11) == [newer, older]
  expect books.last_in_line(:high, 1000) == [newer, older, normal]
}

test "a call that has ended is only passed over once" {
  var books = Books {}
  ids = List.filled_by(10, _ => books.admit(["a"], 1, :low))
  books.ledger.remove_all(ids[2..9])
  expect books.last_in_line(:normal, 2) == [ids[9], ids[1]] and books.ids_kept() == 3
}

test "the ids of calls that have ended don't pile up on a link where nobody is bumped" {
  var books = Books {}
  held = each(0, 1, 50)
  for _ in 0..held { _ = books.admit(["a"], 1, :low) }
  for _ in 0..1000 {
    _ = books.ledger.remove(books.admit(["a"], 1, :low))
    expect books.ids_kept() <= 2 * held + 1
  }

  expect books.last_in_line(:normal, 1000).size == held
}
