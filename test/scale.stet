// Runs far more calls and links than a campus has. Each scenario has a network of its own.

import bandwidth { CallId, Priority }
import grants
import ./harness { StandIn, admit, check, check_time }

const buildings = 5000
const crowd = 100_000

// Each building has one link to the core, which is named by its number.
fn link_of(building: Int) -> Text { "{building % buildings}" }

fn roomy_campus() -> StandIn { StandIn.new(List.filled_by(buildings, link_of), 1_000_000) }

fn total_reserved() -> Int { bandwidth.usage().sum(link => link.reserved) }

fn admit_over_backbone(building: Int, kbps: Int, priority: Priority) -> CallId {
  admit("{link_of(building)}-in-core-out", kbps, priority)
}

// The crowd fills a backbone of three links that every call shares.
fn bump_half_of_a_crowd() {
  campus = StandIn.new(List.filled_by(buildings, link_of) + ["in", "core", "out"], crowd)
  with bandwidth.Network = bandwidth.new_network(), grants.Site = campus {
    ids = List.filled_by(crowd, n => admit_over_backbone(n, 1, Priority.all[n % 3]))

    // Neither a refusal nor a call that fits may visit the calls that are held.
    check_time("10,000 refusals, and as many calls that fit", 5s, steps: 10_000, n => {
      _ = admit_over_backbone(0, crowd, :high) catch _ {}
      bandwidth.release(ids[n])
      _ = admit_over_backbone(n, 1, Priority.all[n % 3])
    })

    check("refused", bandwidth.take_refusals().size, 10_000)
    check_time("bumping half", 1s, steps: 1, _ => {
      _ = admit_over_backbone(0, crowd / 2, :emergency)
    })

    check("bumped", bandwidth.take_drops().size, crowd / 2)
  }
}

// The calls come from ten other buildings in turn.
fn admit_to_first_building(n: Int, priority: Priority) -> CallId {
  admit("{link_of(1 + n % 10)}-{link_of(0)}", 1, priority)
}

// Goes round `held` calls, doubling the bandwidth of each and halving it again.
fn change_calls_among(held: Int) {
  with bandwidth.Network = bandwidth.new_network(), grants.Site = roomy_campus() {
    ids = List.filled_by(held, n => admit_to_first_building(n, :normal))
    check_time("200,000 changes with {held} calls held", 5s, steps: 100_000, n => {
      bandwidth.change_bandwidth(ids[n % held], 2)
      bandwidth.change_bandwidth(ids[n % held], 1)
    })

    check("reserved after the changes", total_reserved(), held * 2)
  }
}

// Keeps `held` calls, ending the oldest and admitting another again and again.
fn replace_calls_among(held: Int) {
  with bandwidth.Network = bandwidth.new_network(), grants.Site = roomy_campus() {
    var ids = List.filled_by(held, n => admit_to_first_building(n, :low))
    check_time("200,000 releases and admissions with {held} calls held", 5s, steps: 200_000, n => {
      bandwidth.release(ids[n % held])
      ids[n % held] = admit_to_first_building(n, :low)
    })

    check("reserved after the replacements", total_reserved(), held * 2)
  }
}

// Neighboring buildings call each other. Some calls end with a link, half of the others are
// released, and the rest end with the service.
fn lose_a_link_and_then_the_service() {
  calls = 200_000
  on_first = calls / buildings * 2
  campus = roomy_campus()
  with bandwidth.Network = bandwidth.new_network(), grants.Site = campus {
    ids = List.filled_by(calls, n => admit("{link_of(n)}-{link_of(n + 1)}", 64))
    check("reserved", total_reserved(), calls * 2 * 64)

    with grants.Site = StandIn { ..campus, down: Set.of([link_of(0)]) } {
      check("dropped with one link", bandwidth.refresh().size, on_first)
    }

    check("released", ids[..calls / 2].count(id => bandwidth.release(id)), (calls - on_first) / 2)
    with grants.Site = StandIn { ..campus, is_answering: false } {
      check("dropped with the service", bandwidth.refresh().size, (calls - on_first) / 2)
    }

    check("left reserved", total_reserved(), 0)
  }
}

// A call of 1 kbps goes round one link so many times that it fills it.
fn follow_the_longest_path() {
  laps = 300_000  // Nearly all that an answer of 16 MiB can hold.
  campus = StandIn { ..StandIn.new(["loop"], laps), laps }
  with bandwidth.Network = bandwidth.new_network(), grants.Site = campus {
    check_time("admitting and changing the loop", 30s, steps: 1, _ => {
      id = admit("loop", 1)
      bandwidth.change_bandwidth(id, 1)
      bandwidth.change_bandwidth(id, 2) catch :no_room(_) {}
      check("reserved by the loop", total_reserved(), laps)
    })

    check_time("bumping the loop", 30s, steps: 1, _ => { _ = admit("loop", 1, :high) })
    check("bumped by the loop", bandwidth.take_drops().size, 1)
  }
}

fn main() {
  bump_half_of_a_crowd()

  // A change may not visit the calls that are held, or the second would take minutes.
  change_calls_among(10)
  change_calls_among(crowd)

  // Nor may a release, or an admission that fits.
  replace_calls_among(10)
  replace_calls_among(crowd)

  lose_a_link_and_then_the_service()
  follow_the_longest_path()
}
