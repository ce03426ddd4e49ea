// The requests that have been sent, and whose replies are still wanted.

import ./times { long_ago }
import ./words { Words }

const most_in_flight = 3

type Pending { id: Int, query: Words, deadline: Duration }

// Ids go up, and none is used twice.
pub type Requests { oldest_first: List<Pending> = [], last_id: Int = 0, canceled: List<Int> = [] }
  claim every request in @oldest_first { request.id <= @last_id }
  claim every a in @oldest_first {
    every b in @oldest_first { a.id != b.id or a == b }
  }

  // A later request is for text that goes on from an earlier one's.
  claim every a in @oldest_first {
    every b in @oldest_first { a.id >= b.id or not b.query.leads_to(a.query) }
  }

pub fn Requests.new() -> Requests { Requests {} }

pub spec fn Requests.are_none(self) -> Bool { @oldest_first.is_empty() }

pub spec fn Requests.are_all_newer_than(self, id: Int) -> Bool {
  every request in @oldest_first { request.id > id }
}

pub spec fn Requests.all_lead_to(self, query: Words) -> Bool {
  every request in @oldest_first { request.query.leads_to(query) }
}

pub spec fn Requests.last_deadline(self) -> Duration {
  opaque

  claim every request in @oldest_first { request.deadline <= result }
  claim result == long_ago or any request in @oldest_first { request.deadline == result }

  @oldest_first.map(request => request.deadline).max() else long_ago
}

// Whether a request for `query` has had all its time by `now`.
pub spec fn Requests.are_overdue(self, query: Words, now: Duration) -> Bool {
  any request in @oldest_first { request.query == query and request.deadline <= now }
}

// Whether each request is one of `before`'s, apart from `sent`, whose id has never been used.
pub spec fn Requests.have_gained_only(self, before: Requests, sent: Int?) -> Bool {
  @last_id >= before.last_id
    and (if sent is some(id) { before.last_id < id <= @last_id } else { true })
    and every request in @oldest_first { request.id == sent or before.oldest_first.has(request) }
}

pub fn Requests.are_asking(self, query: Words) -> Bool {
  @oldest_first.any(request => request.query == query)
}

// What request `id` asked for, if its reply is still wanted.
pub fn Requests.query_of(self, id: Int) -> Words? {
  claim (result is none) == every request in @oldest_first { request.id != id }
  claim every request in @oldest_first { request.id != id or result == request.query }

  request = try @oldest_first.first_where(request => request.id == id)
  request.query
}

pub fn Requests.next_deadline(self) -> Duration? {
  @oldest_first.map(request => request.deadline).min()
}

// Returns the new request's id.
pub fn Requests.start(edit self, query: Words, deadline: Duration) -> Int {
  proved require @all_lead_to(query) and not @are_asking(query)

  claim result > old @last_id and @query_of(result) == query
  claim @all_lead_to(query) and @are_asking(query) and @have_gained_only(old self, result)

  // The newest makes way. If the oldest did, a fast typist would never hear from a slow server.
  if @oldest_first.size >= most_in_flight and @oldest_first.pop() is some(newest) {
    @canceled.push(newest.id)
  }

  @last_id += 1
  @oldest_first.push(Pending { id: @last_id, query, deadline })
  @last_id
}

// Forgets a request that has ended by itself, and so needs no canceling.
pub fn Requests.finish(edit self, id: Int) { @oldest_first.retain(request => request.id != id) }

fn Requests.cancel_where(edit self, is_unwanted: pure fn(Pending) -> Bool) {
  claim @oldest_first == (old @oldest_first).filter(request => not is_unwanted(request))

  for request in @oldest_first {
    if is_unwanted(request) { @canceled.push(request.id) }
  }

  @oldest_first.retain(request => not is_unwanted(request))
}

pub fn Requests.cancel_all(edit self) { @cancel_where(_ => true) }

pub fn Requests.cancel_older_than(edit self, id: Int) { @cancel_where(request => request.id < id) }

pub fn Requests.cancel_overdue(edit self, now: Duration) {
  @cancel_where(request => request.deadline <= now)
}

// A request for the start of `query` is kept, since its answer may be complete.
pub fn Requests.cancel_unless_leading_to(edit self, query: Words) {
  @cancel_where(request => not request.query.leads_to(query))
}

// The ids that were canceled since the last call, for the gateway to be told.
pub fn Requests.take_canceled(edit self) -> List<Int> { replace(edit @canceled, []) }
