// Users' tests rely on the fake service, so this checks that it does what bandwidth.fakes says.

import bandwidth { Fault, Request }
import grants
import web

with bandwidth

fn ask_for_links() -> web.SendResult {
  grants.SiteClient { service: "link-status", timeout: 2s }.send("/links", web.Request {})
}

test "each fault is the one that it's named for" {
  fault = each(Fault.all)
  grants.Site.fail_after(0, fault)
  outcome = ask_for_links()
  expect match fault {
    :silence => outcome is :timed_out
    :hang_up => outcome is :lost(:no_response)
    :half_answer => outcome is :truncated(200, _)
    :garbage => outcome.status() == 200 and outcome is :response(reply) and reply.body == "<html>"
    :server_error => outcome.status() == 503
  }
}

test "it goes silent after exactly as many answers as it's told, until it recovers" {
  answers = each(0..3)
  grants.Site.fail_after(answers)
  for _ in 0..answers { expect ask_for_links().status() == 200 }
  for _ in 0..2 { expect ask_for_links() is :timed_out }

  grants.Site.recover()
  expect ask_for_links().status() == 200
}

test "a path only goes one way" {
  grants.Site.set_link("core", 100)
  grants.Site.set_path("ann", "bo", ["core"])
  reply = Request { name: "call", from: "bo", to: "ann", kbps: 1 }
  expect bandwidth.admit(reply) fails bandwidth.Refusal { reason: :no_path, .. }
}
