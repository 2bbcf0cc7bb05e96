// The package's results, for controllers to match on and for operators to read: why a call was
// refused, dropped or not changed, and how each link is used.

import ./ledger { ByPriority, CallId, Request }

// `headroom` is what the link would have had left for the call, with every call of lower priority
// gone. For a change, it's what the link had left for the extra bandwidth, with every call still on
// it. It's negative if the link's capacity has been lowered below what those calls use.
pub data Shortage { link: Text, headroom: Int }

// Why the link-status service gave no usable answer. The last two say nothing about the service:
// the request couldn't leave this program, or the task that made it was canceled or ran out of
// time.
pub type Trouble = no_answer(Text) | bad_answer(Text) | not_asked(Text) | canceled

// The first two are about the first link of the path that couldn't carry the call.
pub type Reason = no_room(Shortage) | link_down(Text) | no_path | service_failed(Trouble)

pub data Refusal { request: Request, reason: Reason }

// `id` and `request` are those of the call that the bumped one made way for. `link` is the first
// link of the bumped call's path that both cross, and that was left without room for it.
pub data Bump { id: CallId, request: Request, link: Text }

// `link_down` names the first link of the call's path that's down.
pub type Cause = link_down(Text) | service_failed(Trouble) | bumped(Bump)

// A call whose bandwidth was freed without its controller asking. It has to be hung up.
pub data Drop { id: CallId, request: Request, cause: Cause }

// A pending call couldn't be confirmed, since it no longer had its bandwidth.
pub data Gone { id: CallId }

// Why a call's bandwidth wasn't changed. `gone` means that it has been released, dropped or bumped.
// `no_room` is about the first link of its path that couldn't carry the extra bandwidth.
pub type NotChanged = gone | no_room(Shortage)

// What an operator sees of a link, in kilobits a second. `headroom` is 0 if the link is down, and
// negative if its capacity has been lowered below its use. `by_priority` adds up to `reserved`.
pub data LinkUse {
  name: Text,
  is_up: Bool,
  capacity: Int,
  reserved: Int,
  headroom: Int,
  by_priority: ByPriority,
}

pub Trouble is Shown {
  fn text(self) -> Text {
    match self {
      :no_answer(detail) => "the link-status service didn't answer: {detail}"
      :bad_answer(detail) => "the link-status service gave a bad answer: {detail}"
      :not_asked(detail) => "the link-status service couldn't be asked: {detail}"
      :canceled => "the wait for the link-status service was canceled"
    }
  }
}

pub Reason is Shown {
  fn text(self) -> Text {
    match self {
      :no_room(shortage) => "link {shortage.link} has {shortage.headroom} kbps of headroom"
      :link_down(link) => "link {link} is down"
      :no_path => "there's no path between the endpoints"
      :service_failed(trouble) => "{trouble}"
    }
  }
}

pub Refusal is Shown {
  fn text(self) -> Text { "refused {describe(@request)}: {@reason}" }
}

pub Cause is Shown {
  fn text(self) -> Text {
    match self {
      :link_down(link) => "link {link} is down"
      :service_failed(trouble) => "{trouble}"
      :bumped(bump) => "bumped from link {bump.link} by {describe(bump.request)}"
    }
  }
}

pub Drop is Shown {
  fn text(self) -> Text { "dropped {describe(@request)}: {@cause}" }
}

pub Gone is Shown {
  fn text(self) -> Text { "the call lost its bandwidth before it was confirmed" }
}

pub NotChanged is Shown {
  fn text(self) -> Text {
    match self {
      :gone => "the call is gone"
      :no_room(shortage) => "{Reason.no_room(shortage)}"
    }
  }
}

fn describe(request: Request) -> Text {
  priority = if request.priority == :normal { "" } else { ", {request.priority.name} priority" }
  "{request.name} ({request.from} to {request.to}, {request.kbps} kbps{priority})"
}
