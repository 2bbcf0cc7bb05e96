// Admits calls by reserving bandwidth on every link of their path, or on none.

pub module

import grants
import tasks
import ./ledger
import ./links
import ./outcomes
import ./service
import ./state { State }

// Every request goes through the one function whose claims say where it's sent.
claim never uses grants.Site except [Service.get]

pub type Kbps = ledger.Kbps
pub type CallId = ledger.CallId
pub type Priority = ledger.Priority
pub type Request = ledger.Request
pub type Service = service.Service
pub type Attempts = service.Attempts
pub type Refusal = outcomes.Refusal
pub type Reason = outcomes.Reason
pub type Shortage = outcomes.Shortage
pub type Trouble = outcomes.Trouble
pub type Drop = outcomes.Drop
pub type Cause = outcomes.Cause
pub type Bump = outcomes.Bump
pub type Gone = outcomes.Gone
pub type NotChanged = outcomes.NotChanged
pub type LinkUse = outcomes.LinkUse
pub type ByPriority = ledger.ByPriority

// Callers have no use for these, but Network's internal operations mention them.
pub type Amount = ledger.Amount
pub type Report = links.Report
pub type Listing = links.Listing

// The reservations. A program provides one around all of its tasks and cores, as in
// `with bandwidth.Network = bandwidth.new_network() { … }`. It has no default, since that would
// need the host to trust this package with all of its rights.
pub locked port Network = State

// A CallId or a Pending only means something to the network that it came from.
pub fn new_network() -> State { State.new() }

// Asks the service for the call's path, and reserves its bandwidth on every link of it. A call
// that's refused holds nothing, and is added to `refusals`.
//
// If there's no room, it bumps calls of lower priority to make some. Call `take_drops` straight
// afterwards, since a bumped call crowds its links until it's hung up.
pub fn admit(request: Request, link_status: Service = Service {}) -> CallId fails Refusal
    uses Network, grants.Site, Clock, tasks {
  claim before Service.get(asked, _) { asked == link_status }
  claim before Service.path(_, from, to) { from == request.from and to == request.to }
  claim never uses Network except [Network.now, Network.admit, Network.refuse]

  // An answer is dated from before its question, so that a slow one can't pass for the latest news.
  claim before Network.now() { grants.Site.send never called }
  claim before Network.admit(_, _, time) { last Network.now returned now and time == now }

  // The path that's reserved is the service's, and it's reserved once.
  claim before Network.admit(wanted, links, _) {
    wanted == request and Network.admit never called and Service.path returned some(links)
  }

  // The caller gets the id or the refusal that the network has.
  claim before Network.refuse(_) { Network.refuse never called and Network.admit never called }
  claim if succeeds {
    Network.admit returned result and Network.refuse never called
  }

  claim if fails Refusal(refusal) {
    Network.admit failed refusal
      or (Network.admit never called
        and Network.refuse(refusal) called
        and refusal.request == request
        and match refusal.reason {
          :no_path => Service.path returned none
          :service_failed(trouble) => Service.path failed trouble
          :no_room(_) | :link_down(_) => false
        })
  }

  // A timeout that leaves the service no time is the controller's fault.
  claim if link_status.timeout <= 0s {
    fails Refusal(refusal) and refusal.reason is :service_failed(:not_asked(_))
  }

  asked_at = Network.now()
  answer = link_status.path(request.from, request.to) catch trouble {
    fail refuse(request, :service_failed(trouble))
  }

  path = answer else fail refuse(request, :no_path)
  Network.admit(request, path, asked_at)
}

fn refuse(request: Request, reason: Reason) -> Refusal {
  refusal = Refusal { request, reason }
  Network.refuse(refusal)
  refusal
}

// The bandwidth of a call that's still being set up, as while it rings. Code doesn't compile unless
// each path confirms it, releases it or hands it on. Until then it counts as any other call, and
// `id` is how a `Drop` would name it.
pub unique type Pending { pub readonly id: CallId, backstop: Backstop } must finish

// `must finish` doesn't cover a panic, or a limit that stops the task.
unique type Backstop { id: CallId } cleanup Network.release(id)

// Works like `admit`, for a call that may yet not go ahead.
pub fn reserve(request: Request, link_status: Service = Service {}) -> Pending fails Refusal
    uses Network, grants.Site, Clock, tasks {
  claim before admit(wanted, asked) { wanted == request and asked == link_status }
  claim never uses Network except [admit, Network.release]
  claim admit.calls.size == 1 and release never called
  claim if succeeds { admit returned result.id and result.backstop.id == result.id }

  id = admit(request, link_status)
  Pending { id, backstop: Backstop { id } }
}

// Keeps the bandwidth until the call is released or dropped. Fails if that has already happened.
pub fn Pending.confirm(take self) -> CallId fails Gone uses Network {
  claim never uses Network except [Network.holds, Network.release]
  claim if succeeds {
    result == @id and Network.holds(@id) returned true and Network.release never called
  } else {
    Network.holds(@id) returned false
  }

  Pending { id, backstop } = take self
  backstop.cancel_cleanup()
  if not holds(id) { fail Gone { id } }
  id
}

// Gives the bandwidth back.
pub fn Pending.release(take self) uses Network {
  claim never uses Network except [Network.release]
  claim before release(released) { released == @id }
  claim Network.release(@id) called

  Pending { id, backstop } = take self
  release(id)
  backstop.cancel_cleanup()
}

// Gives a call `kbps` in place of what it has, on every link of its path, without asking the
// service. For a call that's ringing, pass its Pending's `id`.
//
// It fails, and changes nothing, if the call is gone or a link lacks room for the extra. It never
// bumps another call.
pub fn change_bandwidth(call: CallId, kbps: Kbps) fails NotChanged uses Network {
  claim never uses Network except [Network.change_bandwidth]
  claim Network.change_bandwidth.calls.size == 1 and Network.change_bandwidth(call, kbps) called
  claim if fails NotChanged(why) {
    Network.change_bandwidth failed why
  } else {
    Network.change_bandwidth returned _
  }

  Network.change_bandwidth(call, kbps)
}

// Ends a call, and gives back what it reserved. Returns false, and changes nothing, if it was
// already released or dropped.
pub fn release(call: CallId) -> ignorable Bool uses Network {
  claim never uses Network except [Network.release]
  claim Network.release.calls.size == 1 and Network.release(call) returned result

  Network.release(call)
}

// Whether the call still has its bandwidth.
pub fn holds(call: CallId) -> Bool uses Network {
  claim never uses Network except [Network.holds]
  claim Network.holds(call) returned result

  Network.holds(call)
}

// Asks the service about every link, and drops the calls on those that are down. If the service
// gives no usable answer in any of its attempts, it drops all of the calls from before it began,
// unless another refresh has taken in a list meanwhile. Call it regularly.
//
// It returns what `take_drops` would, which includes the calls that an admission has dropped or
// bumped. It fails with `:not_asked` or `:canceled`, and changes nothing, if the fault isn't the
// service's.
pub fn refresh(link_status: Service = Service {}) -> List<Drop> fails Trouble
    uses Network, grants.Site, Clock, tasks {
  claim before Service.get(asked, _) { asked == link_status }
  claim never uses Network except [
    Network.now,
    Network.review,
    Network.lose_service,
    Network.take_drops,
  ]

  // The question is dated from before it's asked, so that whatever is learned or admitted while it
  // waits counts as newer.
  claim before Network.now() { grants.Site.send never called }
  claim before Network.review(_, time) { last Network.now returned now and time == now }
  claim before Network.lose_service(_, time) { last Network.now returned now and time == now }

  // Each list of links is taken in as it is.
  claim before Network.review(listed, _) { Service.all_links returned listed }
  claim after Service.all_links(_) returned _ { Network.review called }

  // No link is taken to be down on the word of a list that has nothing usable in it.
  claim before Network.review(listed, _) { not listed.reports.is_empty() }

  // The service is only given up on after every attempt that the grant allows, none of them
  // canceled.
  claim before Network.lose_service(_, _) {
    Service.get never failed :canceled
      and (Service.get.calls.size == link_status.attempts
        or grants.Site.send returned :ok(:not_sent(:not_granted)))
  }

  // No call is hung up over something that went wrong in this program.
  claim before Network.lose_service(_, _) {
    not link_status.has_own_fault()
      and grants.Site.send never returned :ok(:canceled(_) | :not_sent(:no_turn(_)))
  }

  // A timeout that leaves the service no time is one such thing.
  claim if link_status.timeout <= 0s { fails :not_asked(_) }

  // If the fault is the service's, it's given up on. If not, nothing changes.
  claim before Network.lose_service(trouble, _) { Service.all_links failed trouble }
  claim after Service.all_links(_) failed :no_answer(_) | :bad_answer(_) {
    Network.lose_service called
  }

  claim fails == Service.all_links failed :not_asked(_) | :canceled
  claim if fails {
    Network.review never called
      and Network.lose_service never called
      and Network.take_drops never called
  }

  // No drop is taken without being returned, and none is left behind.
  claim before Network.take_drops() {
    Network.take_drops never called and (Network.review called or Network.lose_service called)
  }

  claim if succeeds { last Network.take_drops returned drops and result == drops }

  asked_at = Network.now()
  Network.review(link_status.all_links(), asked_at) catch trouble {
    match trouble {
      :no_answer(_) | :bad_answer(_) => Network.lose_service(trouble, asked_at)
      :not_asked(_) | :canceled => fail trouble
    }
  }

  take_drops()
}

// Returns the dropped calls that haven't been returned yet, without asking the service. Hang them
// up, since their bandwidth may be given to other calls.
pub fn take_drops() -> List<Drop> uses Network {
  claim never uses Network except [Network.take_drops]
  claim Network.take_drops.calls.size == 1 and Network.take_drops returned result

  Network.take_drops()
}

// Returns each link that the service has reported, with its headroom and what each priority has
// reserved.
pub fn usage() -> List<LinkUse> uses Network {
  claim never uses Network except [Network.usage]
  claim Network.usage returned result

  Network.usage()
}

// Returns the refusals, oldest first. They're kept until `take_refusals` is called.
pub fn refusals() -> List<Refusal> uses Network {
  claim never uses Network except [Network.refusals]
  claim Network.refusals returned result

  Network.refusals()
}

// Returns the refusals, and forgets them.
pub fn take_refusals() -> List<Refusal> uses Network {
  claim never uses Network except [Network.take_refusals]
  claim Network.take_refusals.calls.size == 1 and Network.take_refusals returned result

  Network.take_refusals()
}
