// Keeps what the service has said of each link.
//
// When two questions overlap, the answer that arrives last may be the older one. So a report only
// replaces those that had arrived before it was asked for, and the worst of the rest is believed.

must only panic explicitly

import ./ledger { Amount }

// A time on the network's own clock, which advances once for each answer from the service.
pub type Tick = Int

// What the service says of one link.
pub data Report { name: Text, capacity: Amount, is_up: Bool }

// The service's list of all links. `odd` has the names from entries that had no usable capacity or
// state.
pub data Listing { reports: List<Report>, odd: List<Text> = [] }

type Heard { capacity: Amount, is_up: Bool, at: Tick }

// For each link, the reports that may still be the latest.
pub type Links { heard: Map<Text, List<Heard>> = Map() }

pub fn Links.new() -> Links { Links {} }

// Returns the links in the order that they were first reported.
pub fn Links.names(self) -> List<Text> {
  claim every link, _ in @heard { result.has(link) }

  @heard.keys()
}

// A link that was never reported isn't up.
pub fn Links.is_up(self, link: Str) -> Bool {
  @heard.get(link) is some(reports) and reports.all(report => report.is_up)
}

// A link that was never reported can carry nothing.
pub fn Links.capacity(self, link: Str) -> Amount {
  reports = @heard.get(link) else return 0
  reports.min_by(report => report.capacity)?.capacity else 0
}

// Whether all that's known of the link had arrived by this time.
pub fn Links.is_quiet_since(self, link: Str, time: Tick) -> Bool {
  reports = @heard.get(link) else return true
  reports.all(report => report.at <= time)
}

// Takes in a report that was asked for at `asked_at`, and arrives `now`.
pub fn Links.hear(edit self, report: Report, asked_at: Tick, now: Tick) {
  // Bad news is always believed.
  claim @capacity(report.name) <= report.capacity
  claim report.is_up or not @is_up(report.name)

  // So is good news, unless it may be out of date.
  claim if (old self).is_quiet_since(report.name, asked_at) {
    @capacity(report.name) == report.capacity and @is_up(report.name) == report.is_up
  }

  claim every other: Text {
    other == report.name
      or (@capacity(other) == (old self).capacity(other)
        and @is_up(other) == (old self).is_up(other))
  }

  edit reports = @heard.get_or_insert(report.name, [])

  // One that's no worse than the new report can't matter any more, which keeps the list short.
  reports.retain(earlier => earlier.at > asked_at and earlier.is_worse_than(report))

  // Nor can the new one, if the same answer has already said something at least as bad.
  if reports.any(earlier => earlier.at == now and earlier.is_as_bad_as(report)) { return }
  reports.push(Heard { capacity: report.capacity, is_up: report.is_up, at: now })
}

// Takes in the reports of one answer. If it lists a link twice, the worse report counts.
pub fn Links.hear_all(edit self, reports: [Report], asked_at: Tick, now: Tick) {
  proved require asked_at < now
  proved require every link: Text { @is_quiet_since(link, now) }
  claim every link: Text { @is_quiet_since(link, now) }
  claim every report in reports { @is_no_better_than(report) and @has_fresh(report, now - 1) }

  // A link only goes down if the service says so.
  claim every link: Text {
    if (old self).is_up(link) and not @is_up(link) {
      any report in reports { report.name == link and not report.is_up }
    }
  }

  // Bad news that arrived while the question waited isn't undone.
  claim @keeps_news(old self, asked_at)

  // If there was no such news of a link, its status is just what this answer says.
  claim every report in reports {
    if (old self).is_quiet_since(report.name, asked_at) { @is_as_in(reports, report.name) }
  }

  claim @differs_only_on(old self, reports)

  for at, report in reports {
    invariant every earlier in reports[..at] { @has_fresh(earlier, now - 1) }
    invariant every link: Text { @is_quiet_since(link, now) }
    invariant @keeps_news(old self, asked_at)

    invariant every link: Text {
      if (old self).is_quiet_since(link, asked_at) and @heard.get(link) is some(kept) {
        every each in kept {
          each.at <= asked_at
            or reports[..at].has(Report { name: link, capacity: each.capacity, is_up: each.is_up })
        }
      }
    }

    invariant every earlier in reports[..at] {
      @heard.get(earlier.name) is some(kept) and every each in kept { each.at > asked_at }
    }

    @hear(report, asked_at, now)
  }
}

pub spec fn Links.is_no_better_than(self, report: Report) -> Bool {
  @capacity(report.name) <= report.capacity and (report.is_up or not @is_up(report.name))
}

// Whether all the bad news that `before` has had since `asked_at` still counts, and keeps its date.
pub spec fn Links.keeps_news(self, before: Links, asked_at: Tick) -> Bool {
  every news: Report {
    every time: Tick {
      if time >= asked_at and before.has_fresh(news, time) {
        @has_fresh(news, time) and @is_no_better_than(news)
      }
    }
  }
}

// Whether each link that these reports don't mention is as it was `before`.
pub spec fn Links.differs_only_on(self, before: Links, reports: [Report]) -> Bool {
  every link: Text {
    identical(@heard.get(link), before.heard.get(link))
      or any report in reports { report.name == link }
  }
}

// Whether the link is only down if one of these reports says so, and has a capacity that one gives.
pub spec fn Links.is_as_in(self, reports: [Report], link: Text) -> Bool {
  (@is_up(link) or any report in reports { report.name == link and not report.is_up })
    and any report in reports { report.name == link and report.capacity == @capacity(link) }
}

// Whether news that's at least as bad as this report has arrived since `time`.
pub spec fn Links.has_fresh(self, report: Report, time: Tick) -> Bool {
  @heard.get(report.name) is some(reports) and any each in reports {
    each.at > time and each.capacity <= report.capacity and (report.is_up or not each.is_up)
  }
}

fn Heard.is_worse_than(self, report: Report) -> Bool {
  @capacity < report.capacity or (report.is_up and not @is_up)
}

fn Heard.is_as_bad_as(self, report: Report) -> Bool {
  @capacity <= report.capacity and (report.is_up or not @is_up)
}
