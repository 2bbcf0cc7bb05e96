// Lists the calls of each priority on each link in the order of admission, so that a bump can start
// from the last in line, and needn't look at the rest.
//
// A call that ends isn't struck off, so a release or a drop costs nothing here. Its id stays until
// a bump passes over it or its list has doubled.

must only panic explicitly

import ./ledger { Call, CallId, Ledger, Priority }

// `swept_size` is how many ids were left when all of them were last swept.
type Roster { ids: List<CallId> = [], swept_size: Size = 0 }

pub type Rosters { by_link: Map<(Text, Priority), Roster> = Map() }

pub fn Rosters.new() -> Rosters { Rosters {} }

// Puts a new call last in line on each of its links.
pub fn Rosters.add(edit self, id: CallId, call: Call, ledger: Ledger) {
  for hop in call.path {
    @by_link.get_or_insert((hop, call.request.priority), Roster {}).add(id, ledger)
  }
}

// Returns the calls on the link that are last in line, until they have `kbps` between them or no
// more are below `priority`. That's from the lowest priority up, and the newest first.
pub fn Rosters.last_in_line(
  edit self,
  link: Text,
  priority: Priority,
  kbps: Int,
  ledger: Ledger,
) -> List<CallId> {
  var found = List<CallId>(), wanted = kbps
  for lower in Priority.all[..Int(priority)] {
    edit roster = @by_link.get((link, lower)) else continue
    found.append(roster.newest(edit wanted, ledger))
  }

  found
}

fn Roster.add(edit self, id: CallId, ledger: Ledger) {
  if @ids.last() == id { return }  // A path may cross a link twice.

  if @ids.size >= 2 * @swept_size {
    @sweep(0, ledger)
    @swept_size = @ids.size
  }

  @ids.push(id)
}

// Returns the newest calls that are held, and takes their bandwidth off `wanted` until that's met.
fn Roster.newest(edit self, edit wanted: Int, ledger: Ledger) -> List<CallId> {
  var found = List<CallId>(), from = @ids.size
  while wanted > 0 and from > 0 {
    from -= 1
    call = ledger.calls.get(@ids[from]) else continue
    found.push(@ids[from])
    wanted -= call.request.kbps
  }

  @sweep(from, ledger)
  found
}

// Strikes off the calls that have ended, from this position on.
fn Roster.sweep(edit self, from: Size, ledger: Ledger) {
  var swept = @ids.split_off(from)
  swept.retain(id => ledger.calls.has(id))
  @ids.append(swept)
}
