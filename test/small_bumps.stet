// Times runs of admissions that each bump a call or two, with 100,000 calls held.

import bandwidth { ByPriority, CallId, Priority }
import grants
import random
import ./harness { StandIn, admit, check_time }

const crowd = 100_000
const run = 2000
const time_limit = 3s

fn bump_on_a_full_backbone() {
  campus = StandIn.new(["in", "core", "out"], crowd)
  with bandwidth.Network = bandwidth.new_network(), grants.Site = campus {
    ids = List.filled_by(crowd, _ => admit("in-core-out", 1, :low))
    check_time("{run} admissions on a full backbone", time_limit, steps: run, n => {
      _ = admit("in-core-out", 1, :normal)
      if bandwidth.take_drops().map(drop => drop.id) != [ids[crowd - 1 - n]] {
        panic("call {n} didn't bump just the newest low call")
      }
    })

    shown = bandwidth.usage().map(link => (link.by_priority, link.headroom))
    if shown != List.filled(3, (ByPriority { low: crowd - run, normal: run }, 0)) {
      panic("the links show {shown}")
    }
  }
}

const names: List<Text> = ["a", "b", "c", "d"]

fn draw_path(edit rng: random.Rng) -> Text {
  List.filled_by(1 + rng.below(3), _ => names[rng.below(names.size)]).join("-")
}

// Draws a history of large and tiny batches, some of which have ended. So what a new call has to
// bump may lie behind a crowd that's on other links, has a higher priority or is gone. Then it
// shrinks some links to just what they carry, and sends small emergency calls along the same paths.
fn bump_on_a_drawn_campus(seed: Int) {
  var rng = random.new(seed)
  var campus = StandIn.new(names, Int.max_value())
  with bandwidth.Network = bandwidth.new_network() {
    var held = 0, paths = List<Text>(), ending = List<CallId>()
    while held < crowd {
      (path, kbps, priority) = (draw_path(edit rng), 1 + rng.below(3), Priority.all[rng.below(3)])
      calls = if rng.below(3) == 0 { 1 } else { crowd / 4 }
      ids = with grants.Site = campus { List.filled_by(calls, _ => admit(path, kbps, priority)) }
      if rng.below(3) == 0 {
        ending.append(ids)
      } else {
        held += calls
        if calls > 1 { paths.push(path) }
      }
    }

    for id in ending { bandwidth.release(id) }
    for link in bandwidth.usage() {
      is_busy = link.reserved >= crowd / 4
      if is_busy and (paths[0].contains(link.name) or rng.below(2) == 0) {
        campus.capacities[link.name] = link.reserved
      }
    }

    with grants.Site = campus {
      check_time("{run} admissions on campus {seed}", time_limit, steps: run, n => {
        _ = admit(paths[n % paths.size], 3, :emergency)
      })
    }

    if bandwidth.take_drops().size < run / paths.size { panic("too few calls were bumped") }
  }
}

fn main() {
  for seed in 0..20 { bump_on_a_drawn_campus(seed) }
  bump_on_a_full_backbone()
}
