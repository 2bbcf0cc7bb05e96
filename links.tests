fn trunk(capacity: Amount, is_up: Bool = true) -> Report {
  Report { name: "trunk", capacity, is_up }
}

test "a report replaces what was known when it was asked for" {
  var links = Links.new()
  expect not links.is_up("trunk") and links.capacity("trunk") == 0
  links.hear(trunk(100, is_up: false), asked_at: 0, now: 1)
  links.hear(trunk(900), asked_at: 1, now: 2)
  expect links.is_up("trunk") and links.capacity("trunk") == 900
}

test "a slow answer doesn't undo bad news that overtook it" {
  var links = Links.new()
  links.hear(trunk(100, is_up: false), asked_at: 0, now: 1)
  links.hear(trunk(900), asked_at: 0, now: 2)
  expect not links.is_up("trunk") and links.capacity("trunk") == 100
}

test "good news gets through although the questions always overlap" {
  var links = Links.new()
  links.hear(trunk(100, is_up: false), asked_at: 0, now: 1)
  for now in 2..6 { links.hear(trunk(900), asked_at: max(now - 4, 0), now: now) }
  expect links.is_up("trunk") and links.capacity("trunk") == 900
}

data Answer { capacity: u8, is_up: Bool, overtaken_by: Int where 0 <= it <= 3 }

test "the worst report that may be the latest is believed" (answers: List<Answer>) {
  var links = Links.new()

  // Answer i arrives at i + 1, so a question that's asked at t comes after the first t answers.
  var out_of_date = 0
  for i, answer in answers {
    asked_at = max(i - answer.overtaken_by, 0)
    links.hear(trunk(answer.capacity, answer.is_up), asked_at, now: i + 1)

    out_of_date = max(out_of_date, asked_at)
    candidates = answers[out_of_date..=i]
    expect links.capacity("trunk") == candidates.map(each => Int(each.capacity)).min()
    expect links.is_up("trunk") == candidates.all(each => each.is_up)
  }
}

type Statuses = List<(u8, Bool)>

// Every step looks through a link's reports, so they mustn't pile up with the size of an answer.
test "a link keeps at most two reports from an answer, whatever that lists" (
  answers: List<Statuses>,
) {
  var links = Links.new()
  for i, answer in answers {
    links.hear_all(
      answer.map(((capacity, is_up)) => trunk(capacity, is_up)),
      asked_at: 0,
      now: i + 1,
    )
    kept = links.heard.get("trunk") else continue
    expect kept.count(report => report.at == i + 1) <= 2
  }
}
