// A link-status service for tests, which can fail in the middle of a call. A test that says
// `with bandwidth` gets a new one and an empty network, and reaches the service's methods through
// `grants.Site`.

import json
import sim
import web

with grants.Site = replaceable(FakeService {}), Network = replaceable(new_network())

// How the service fails. `silence` keeps the caller waiting until it gives up, and `half_answer`
// breaks off in the middle of the body.
pub type Fault = silence | hang_up | half_answer | garbage | server_error

data FakeLink is json.Json { name: Text, capacity_kbps: Int, up: Bool }
data FakeAnswer is json.Json { links: List<FakeLink> }

pub shared type FakeService {
  links: Map<Text, FakeLink> = Map(),
  paths: Map<(Text, Text), List<Text>> = Map(),
  fault: Fault? = none,
  answers_before_fault: Size = 0,
}

pub fn FakeService.new() -> FakeService { FakeService {} }

// Changes a link's capacity, or adds a link that's up.
pub fn FakeService.set_link(edit self, name: Str, capacity_kbps: Int) {
  edit link = @links.get_or_insert(name, FakeLink { name, capacity_kbps, up: true })
  link.capacity_kbps = capacity_kbps
}

// Sets the path in one direction. Its links have to be added first.
pub fn FakeService.set_path(edit self, from: Str, to: Str, take links: List<Text>) {
  // With a `require` here, tests that also use `tasks.isolated` fail to build.
  if links.first_where(link => not @links.has(link)) is some(link) { panic("no link named {link}") }
  @paths[(from, to)] = links
}

pub fn FakeService.take_down(edit self, link: Str) { @links[link].up = false }

pub fn FakeService.bring_up(edit self, link: Str) { @links[link].up = true }

// Answers this many more requests, and then fails every one until `recover` is called.
pub fn FakeService.fail_after(edit self, answers: Size, fault: Fault = :silence) {
  @fault = fault
  @answers_before_fault = answers
}

pub fn FakeService.recover(edit self) { @fault = none }

pub FakeService is grants.Site {
  fn send(edit self, _service: Str, path: Str, request: web.Request) -> grants.Site.send {
    if @fault is some(fault) {
      if @answers_before_fault == 0 { return failure(fault, request) }
      @answers_before_fault -= 1
    }

    links = @links_at(path) else return :ok(web.reply(404))
    :ok(web.reply(200, json.encode(FakeAnswer { links })))
  }
}

fn FakeService.links_at(self, path: Str) -> List<FakeLink>? {
  if path == "/links" { return @links.values() }
  (from, to) = (try path.strip_prefix("/path?from=")).cut_text("&to=")
  names = try @paths.get((try from.percent_decode(), try (try to).percent_decode()))
  names.map(name => @links[name])
}

fn failure(fault: Fault, request: web.Request) -> grants.Site.send {
  match fault {
    :silence => {
      Sim.delay((request.timeout else 10s).ms())
      :ok(:timed_out)
    }
    :hang_up => :ok(:lost(:no_response))
    :half_answer => :ok(:truncated(200, :ended_early))
    :garbage => :ok(web.reply(200, "<html>"))
    :server_error => :ok(web.reply(503))
  }
}
