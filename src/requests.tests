import ./trace { Overflow }

// Each change comes at the time of its position.
fn after(changes: [Change]) -> Requests {
  var requests = Requests()
  for at, change in changes { requests.apply(Event { at, until: at, change }) }
  requests
}

fn overflow_keeping(kept: u64) -> Change {
  :overflow(Overflow { fast_ticks: 0, slow_ticks: 0, dropped: 1, levels: 0, kept })
}

test "a feature holds a component until its last overlapping request is released" {
  changes: List<Change> = [
    :acquire(0, 2, 1),
    :acquire(1, 0, 1),
    :acquire(2, 2, 1),
    :acquire(3, 1, 0),
    :release(0),
    :release(2),
  ]
  expect after(changes[..4]).holders(1) == [2, 0]
  expect after(changes[..5]).holders(1) == [0, 2]
  expect after(changes).holders(1) == [0]
  expect after(changes).holders(0) == [1]
}

test "a request is never released if its slot is reused, or the trace ends" {
  requests = after([:acquire(5, 0, 1), :acquire(6, 1, 1), :acquire(5, 2, 0), :release(5), :end])
  first = Request { slot: 5, feature: 0, component: 1, since: 0 }
  second = Request { slot: 6, feature: 1, component: 1, since: 1 }
  expect requests.leaks == [
    Leak { request: first, until: 2, reason: :slot_reused },
    Leak { request: second, until: 4, reason: :trace_ended },
  ]
}

test "a slot that's reused in the same microsecond still shows a request never released" {
  var requests = Requests()
  for _ in 0..3 {
    requests.apply(Event { at: 7, until: 7, change: :acquire(5, 0, 1) })
  }

  request = Request { slot: 5, feature: 0, component: 1, since: 7 }
  expect requests.leaks == List.filled(2, Leak { request, until: 7, reason: :slot_reused })
  expect requests.open == [request]
}

test "a request that ended in an overflow isn't blamed, and one that was kept keeps its start" {
  requests = after([:acquire(0, 0, 0), :acquire(63, 1, 0), overflow_keeping(1 << 63), :end])
  expect requests.ended_in_overflow == 1
  expect requests.leaks.map(leak => (leak.request.feature, leak.request.since)) == [(1, 1)]
}

test "a release of nothing is counted, even if an overflow says that its slot was kept" {
  requests = after([:acquire(0, 0, 0), :release(0), :release(0), overflow_keeping(2), :release(1)])
  expect requests.stray_releases == 2 and requests.open.is_empty()
}
