// Reconstructs which wake requests are open, from the records that begin and end them.
import ./clocks { Event, Time }
import ./trace { Change, ComponentId, FeatureId, Slot }

pub data Request { slot: Slot, feature: FeatureId, component: ComponentId, since: Time }

// A request that was never released, and when we stop counting it.
pub data Leak { request: Request, until: Time, reason: LeakReason }

pub table LeakReason | description: Str {
  trace_ended        | "the trace's end"
  slot_reused        | "its slot's reuse"
}

pub type Requests {
  pub readonly open: List<Request> = [],  // The oldest is first.
  pub readonly leaks: List<Leak> = [],
  pub readonly stray_releases: Int = 0,  // Their slots had no open request.
  pub readonly ended_in_overflow: Int = 0,
}
  claim @open.all_distinct(request => request.slot)

pub fn Requests.new() -> Requests {
  claim result.open.is_empty() and result.leaks.is_empty()

  Requests {}
}

// Leaves out the history, which can be too long to copy often.
pub fn Requests.just_open(self) -> Requests { Requests { open: @open } }

// Whether the request stops counting at this change, in FORMAT.md's words.
pub spec fn is_ended_by(request: Request, change: Change) -> Bool {
  match change {
    :release(slot) | :acquire(slot, _, _) => slot == request.slot
    :overflow(overflow) => ((overflow.kept >> request.slot) & 1) == 0
    :end => true
    :level(_, _) | :tick => false
  }
}

pub spec fn is_begun_by(request: Request, event: Event) -> Bool {
  event.change is :acquire(slot, feature, component)
    and request == Request { slot, feature, component, since: event.at }
}

pub fn Requests.apply(edit self, event: Event) {
  // A request is open from its own acquire until it's ended, and at no other time.
  claim every request: Request {
    @open.has(request)
      == (is_begun_by(request, event)
        or ((old @open).has(request) and not is_ended_by(request, event.change)))
  }

  // Those that stay open keep their order, and a new one comes last.
  spec kept = (old @open).filter(request => not is_ended_by(request, event.change))
  claim kept.is_prefix_of(@open)

  // Neither a release nor an overflow blames anyone, and the trace's end blames all that's open.
  claim if event.change is not :acquire(_, _, _) | :end { @leaks == old @leaks }
  claim if event.change is :end {
    @leaks
      == old @leaks
        + (old @open).map(request => Leak { request, until: event.at, reason: :trace_ended })
  }

  // An acquire blames the request that was open in its slot, however young, and no other.
  claim if event.change is :acquire(slot, _, _) {
    every request in old @open {
      if request.slot == slot {
        @leaks == old @leaks + [Leak { request, until: event.at, reason: :slot_reused }]
      }
    }
  }

  claim if event.change is :acquire(slot, _, _)
      and (old @open).all(request => request.slot != slot) {
    @leaks == old @leaks
  }

  open_before = @open.size
  match event.change {
    :acquire(slot, feature, component) => {
      if @open.first_where(request => request.slot == slot) is some(request) {
        @leaks.push(Leak { request, until: event.at, reason: :slot_reused })
      }

      @open.retain(request => request.slot != slot)
      @open.push(Request { slot, feature, component, since: event.at })
    }
    :release(slot) => {
      @open.retain(request => request.slot != slot)
      if @open.size == open_before { @stray_releases += 1 }
    }
    :overflow(overflow) => {
      @open.retain(request => overflow.keeps(request.slot))
      @ended_in_overflow += open_before - @open.size
    }
    :end => {
      @leaks.append(@open.map(request => Leak { request, until: event.at, reason: :trace_ended }))
      @open.clear()
    }
    :level(_, _) | :tick => {}
  }
}

// The features that have a request open for the component, once each, and the oldest first.
pub spec fn holders_of(open: [Request], component: Int) -> [FeatureId] {
  claim result.all_distinct(holder => holder)
  claim every feature: FeatureId {
    result.has(feature)
      == open.any(request => request.feature == feature and request.component == component)
  }

  newest = open.last() else return []
  earlier = holders_of(open[..open.size - 1], component)
  is_new = newest.component == component and not earlier.has(newest.feature)
  if is_new { earlier + [newest.feature] } else { earlier }
}

pub fn Requests.holders(self, component: ComponentId) -> List<FeatureId> {
  claim result == holders_of(@open, component)
  claim every feature: FeatureId {
    result.has(feature)
      == @open.any(request => request.feature == feature and request.component == component)
  }

  var holders = List<FeatureId>()
  for request in @open {
    if request.component == component { holders.push_unique(request.feature) }
  }

  holders
}
