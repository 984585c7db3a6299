// Estimates the charge that the watch used between events, and decides who is responsible for it.
import ./clocks { Event, Time }
import ./ledger { Cause, Charge, Ledger, share_of }
import ./requests { Request, Requests, holders_of }
import ./trace { ComponentId, FeatureId, Header, Level, level_set_by }

// One component, and the level that it was last known to be at.
pub data Load { microamps: [u32; 4], level: Level = trace.resting }

fn Load.charge_at(self, level: Level, duration: Time) -> Charge {
  i128(@microamps[level]) * duration
}

pub type Meter {
  pub readonly loads: List<Load>,
  pub readonly requests: Requests = Requests(),
  pub readonly ledger: Ledger,
  pub readonly now: Time = 0,
  pub readonly lost_time: Time = 0,
} where 1 <= loads.size <= trace.max_components

// What the watch used in a span of time.
pub data Usage { from: Time, until: Time, lost_time: Time, ledger: Ledger }

// Names each of a usage's amounts, so that one claim can cover them all.
pub type Account = feature(Size) | idle | unrequested | lost | total | lost_time

pub spec fn amount_in(account: Account, ledger: Ledger, lost_time: Int) -> Int {
  match account {
    :feature(feature) => ledger.features.get(feature) else 0
    :idle => ledger.idle
    :unrequested => ledger.unrequested
    :lost => ledger.lost
    :total => ledger.total
    :lost_time => lost_time
  }
}

pub spec fn Usage.amount(self, account: Account) -> Int { amount_in(account, @ledger, @lost_time) }
pub spec fn Meter.amount(self, account: Account) -> Int { amount_in(account, @ledger, @lost_time) }

// What's left of this usage after an earlier one that began at the same time.
pub fn Usage.since(self, earlier: Usage) -> Usage {
  claim result.from == earlier.until and result.until == @until
  claim every account: Account {
    result.amount(account) == @amount(account) - earlier.amount(account)
  }

  Usage {
    from: earlier.until,
    until: @until,
    lost_time: @lost_time - earlier.lost_time,
    ledger: @ledger.since(earlier.ledger),
  }
}

pub fn Meter.new(header: Header) -> Meter {
  claim result.now == 0 and result.lost_time == 0 and result.ledger.total == 0
  claim result.requests.open.is_empty() and result.requests.leaks.is_empty()
  claim result.loads.size == header.components.size
  claim every component, load in result.loads {
    load.level == 0 and load.microamps == header.components[component].microamps
  }

  loads = header.components.map(component => Load { microamps: component.microamps })
  Meter { loads, ledger: Ledger(header.features.size) }
}

pub spec fn current_of(loads: [Load]) -> Int { loads.sum(load => load.microamps[load.level]) }

spec fn resting_current_of(loads: [Load]) -> Int {
  loads.sum(load => if load.level == 0 { Int(load.microamps[0]) } else { 0 })
}

spec fn unrequested_current_of(loads: [Load], open: [Request]) -> Int {
  load = loads.last() else return 0
  component = loads.size - 1
  is_unrequested = load.level > 0 and holders_of(open, component).size == 0
  unrequested_current_of(loads[..component], open)
    + if is_unrequested { Int(load.microamps[load.level]) } else { 0 }
}

pub spec fn holds_something_on(feature: Int, requests: Requests, loads: [Load]) -> Bool {
  any request in requests.open {
    request.feature == feature
      and request.component < loads.size
      and loads[request.component].level != trace.resting
  }
}

// What a feature owes over a time in which nothing changes: its share of each component that's on.
spec fn owed(feature: Int, open: [Request], loads: [Load], duration: Int) -> Int {
  claim if duration == 0 { result == 0 }
  claim result == 0 or any request in open {
    request.feature == feature
      and request.component < loads.size
      and loads[request.component].level > 0
  }

  load = loads.last() else return 0
  component = loads.size - 1
  share = share_of(feature, load.microamps[load.level] * duration, holders_of(open, component))
  owed(feature, open, loads[..component], duration) + if load.level > 0 { share } else { 0 }
}

// The estimate for the first part of an overflow, in which the watch ran in proportion.
spec fn estimate_of(loads: [Load], event: Event, so_far: Int) -> Int {
  cpu = loads.first() else return 0
  if so_far <= 0 or event.until == event.at { return 0 }
  length = event.until - event.at
  running = (length - event.asleep) * so_far / length
  current_of(loads[1..]) * so_far
    + cpu.microamps[0] * (so_far - running)
    + cpu.microamps[if cpu.level == 0 { 1 } else { cpu.level }] * running
}

// What an account gains before this time, between now and the next event's end.
pub spec fn Meter.due(self, account: Account, time: Int, next: Event) -> Int {
  known = max(min(time, next.at) - @now, 0)
  lost = max(min(time, next.until) - next.at, 0)
  match account {
    :feature(feature) => if feature < @ledger.features.size {
      owed(feature, @requests.open, @loads, known)
    } else {
      0
    }
    :idle => resting_current_of(@loads) * known
    :unrequested => unrequested_current_of(@loads, @requests.open) * known
    :lost => estimate_of(@loads, next, lost)
    :total => current_of(@loads) * known + estimate_of(@loads, next, lost)
    :lost_time => lost
  }
}

// Only for claims, which can't call a method that edits.
fn requests_after(take requests: Requests, event: Event) -> Requests {
  requests.apply(event)
  requests
}

// README.md's table of who is responsible for a component, outside an overflow.
pub spec fn is_cause_of(cause: Cause, level: Int, holders: [FeatureId]) -> Bool {
  match cause {
    :idle => level == 0
    :unrequested => level > 0 and holders.size == 0
    :held(named) => level > 0 and named == holders
    :lost => false
  }
}

// Who is responsible for what the component is drawing now.
pub fn Meter.cause(self, component: ComponentId) -> Cause {
  claim is_cause_of(result, @loads[component].level, holders_of(@requests.open, component))

  if @loads[component].level == trace.resting { return :idle }
  holders = @requests.holders(component)
  if holders.is_empty() { :unrequested } else { :held(holders) }
}

// Charges for the time up to the event's end, and then makes its change.
pub fn Meter.apply(edit self, event: Event) {
  require event.at >= @now
  claim @now == event.until

  // Each account gains just what's due. This is the whole rule for charge.
  claim @ledger.features.size == old @ledger.features.size
  claim every account: Account {
    @amount(account) == (old self).amount(account) + (old self).due(account, event.until, event)
  }

  // Only a feature with an open request is charged. No request begins or ends between two events.
  claim every feature in 0..@ledger.features.size {
    @ledger.features[feature] == (old @ledger.features)[feature]
      or holds_something_on(feature, old @requests, old @loads)
  }

  // All of an overflow's time is marked lost, and nothing else is.
  spec length = event.until - event.at
  claim @lost_time == old @lost_time + length

  // The processor is never costed as on for time that it slept, even in an overflow.
  spec cpu = (old @loads)[0]
  spec highest_current = cpu.microamps.max() else 0
  spec lost_by_others = current_of((old @loads)[1..]) * length
  claim @ledger.lost - old @ledger.lost - lost_by_others
    <= cpu.microamps[0] * event.asleep + highest_current * (length - event.asleep)

  // Every event reaches the requests, so all that's claimed of them holds here too.
  claim @requests == requests_after(old @requests, event)

  // A component keeps its currents, and its level until a change gives it another.
  claim @loads.size == old @loads.size
  claim every component, load in old @loads {
    @loads[component].microamps == load.microamps
      and @loads[component].level == (level_set_by(event.change, component) else load.level)
  }

  if event.at > @now { @charge_known_time(event.at - @now) }
  match event.change {
    :level(component, level) => @loads[component].level = level
    :overflow(overflow) => {
      running = event.until - event.at - event.asleep
      @ledger.book(@lost_charge(running, event.asleep), :lost)
      @lost_time += event.until - event.at
      for component, edit load in @loads { load.level = overflow.level_of(component) }
    }
    :acquire(_, _, _) | :release(_) | :tick | :end => {}
  }

  prove @ledger.lost - old @ledger.lost == estimate_of(old @loads, event, length)
  @requests.apply(event)
  @now = event.until
}

pub fn Meter.usage(self) -> Usage {
  Usage { from: 0, until: @now, lost_time: @lost_time, ledger: @ledger }
}

// What the usage would be if the trace ended at this time, on the way to the next event's end.
pub fn Meter.usage_until(self, time: Time, next: Event) -> Usage {
  require @now <= next.at and @now <= time <= next.until
  claim result.until == time
  claim every account: Account {
    result.amount(account) == @amount(account) + @due(account, time, next)
  }

  var trial = Meter { ..self, requests: @requests.just_open() }
  trial.apply(cut_short(next, time))
  trial.usage()
}

// The event that would stand in this one's place, if the trace ended at this time.
fn cut_short(event: Event, time: Time) -> Event {
  require time <= event.until

  if time <= event.at { return Event { at: time, until: time, change: :tick } }
  (length, so_far) = (event.until - event.at, time - event.at)
  running = Int(i128(length - event.asleep) * so_far / length)
  Event { ..event, until: time, asleep: so_far - running }
}

// Charges each component's cause for a time in which nothing changes.
fn Meter.charge_known_time(edit self, duration: Time) {
  claim @ledger.total == old @ledger.total + current_of(@loads) * duration
  claim @ledger.lost == old @ledger.lost
  claim @ledger.idle == old @ledger.idle + resting_current_of(@loads) * duration
  claim @ledger.unrequested
    == old @ledger.unrequested + unrequested_current_of(@loads, @requests.open) * duration
  claim @ledger.features.size == old @ledger.features.size
  claim every feature in 0..@ledger.features.size {
    @ledger.features[feature]
      == (old @ledger.features)[feature] + owed(feature, @requests.open, @loads, duration)
  }

  for component, load in @loads {
    @ledger.book(load.charge_at(load.level, duration), @cause(component))
  }
}

// Estimates an overflow's charge from the last known levels.
fn Meter.lost_charge(self, running: Time, asleep: Time) -> Charge {
  spec cpu = @loads[0]
  claim result
    == current_of(@loads[1..]) * (running + asleep)
      + cpu.microamps[0] * asleep
      + cpu.microamps[if cpu.level == 0 { 1 } else { cpu.level }] * running

  // The record says how long the processor ran, but not at which level.
  processor = @loads[trace.processor]
  var charge = processor.charge_at(max(processor.level, 1), running)
  charge += processor.charge_at(trace.resting, asleep)
  for other in @loads[1..] { charge += other.charge_at(other.level, running + asleep) }
  charge
}
