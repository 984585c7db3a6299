// A model that follows the watch itself, by README.md and FORMAT.md. It never sees the bytes, and
// shares no code with the program.
import ./requests { Leak, LeakReason, Request }
import ./samples { Recording, Step }
import ./trace { Header }
import ./window { Window }

pub data ModelRequest { slot: Int, feature: Int, component: Int, since: Int, is_logged: Bool }

fn ModelRequest.leak(self, until: Int, reason: LeakReason) -> Leak {
  request = Request { slot: @slot, feature: @feature, component: @component, since: @since }
  Leak { request, until, reason }
}

pub const lost_text = "unknown (lost to overflow)"

pub data ModelStretch {
  from: Int,
  until: Int,
  charge: i128,
  responsible: Text,   // This is as the stretches command prints it.
  holders: List<Int>,  // The features that hold a component that's on.
}

// How the watch stood when an overflow began.
pub data ModelLoss { from: Int, slow_ticks: Int, levels: List<Int> }

// The lost time, accounts, stretches and counts are the window's. The leaks are the whole trace's.
pub data Model {
  window: Window,
  header: Header,  // Its names are as they're printed.
  buffer_size: Int,
  buffered: Int = 0,
  levels: List<Int>,
  requests: List<ModelRequest> = [],
  fast_ticks: Int = 0,
  slow_ticks: Int = 0,
  unlogged_ticks: Int = 0,
  now: Int = 0,
  loss: ModelLoss? = none,  // This is set during an overflow.
  lost_time: Int = 0,
  accounts: Map<Text, i128> = Map(),
  stretches: List<ModelStretch> = [],
  leaks: List<Leak> = [],
  stray_releases: Int = 0,
  ended_in_overflow: Int = 0,
}

pub fn with_printed_names(header: Header) -> Header {
  var printed = header
  for id, name in header.features {
    if name == "idle" or name == "total" { printed.features[id] = "{name} ({id})" }
    for other_id, other in header.features {
      if other_id != id and other == name { printed.features[id] = "{name} ({id})" }
    }
  }

  for id, part in header.components {
    for other_id, other in header.components {
      if other_id != id and other.name == part.name {
        printed.components[id].name = "{part.name} ({id})"
      }
    }
  }

  printed
}

pub fn Model.of(recording: Recording, window: Window = Window {}) -> Model {
  header = with_printed_names(recording.header)
  levels = header.components.map(_ => 0)
  var model = Model { window, header, buffer_size: recording.buffer_size, levels }
  for step in recording.steps { model.take_step(step) }
  model.flush()
  model.charge()
  for request in model.requests { model.leaks.push(request.leak(model.now, :trace_ended)) }
  model
}

// The payer is a feature's printed name, or "idle", "unrequested" or "lost".
pub fn Model.charge_of(self, payer: Str) -> i128 { @accounts.get(payer) else 0 }

fn Model.current(self, component: Int) -> Int {
  @header.components[component].microamps[@levels[component]]
}

fn Model.whole_current(self) -> Int {
  List.filled_by(@levels.size, component => @current(component)).sum()
}

fn Model.is_in_window(self, time: Int) -> Bool {
  time >= @window.from and not (@window.to is some(to) and time >= to)
}

// How much of the time between these two comes before the window's start, and before its end.
fn Model.before_edges(self, from: Int, until: Int) -> (Int, Int) {
  (@window.from.clamp(from, until) - from, (@window.to else until).clamp(from, until) - from)
}

pub fn Model.time_held(self, leak: Leak) -> Int {
  (start, end) = @before_edges(leak.request.since, leak.until)
  end - start
}

pub fn Model.listed_leaks(self) -> List<Leak> {
  @leaks.filter(leak => @is_in_window(leak.request.since) or @time_held(leak) > 0)
}

fn Model.add_stretch(
  edit self,
  from: Int,
  until: Int,
  charge: i128,
  responsible: Str,
  holders: [Int],
) {
  if from == until { return }
  if @stretches.last()?.responsible != responsible {
    @stretches.push(ModelStretch { from, until, charge: 0, responsible, holders })
  }

  edit stretch = @stretches[@stretches.size - 1]
  stretch.until = until
  stretch.charge += charge
}

fn Model.time_of(self, fast_ticks: Int, slow_ticks: Int) -> Int {
  (fast_hz, slow_hz) = (i128(@header.fast_hz), i128(@header.slow_hz))
  Int((fast_ticks * slow_hz + slow_ticks * fast_hz) * 1_000_000 / (fast_hz * slow_hz))
}

// The charge for the first part of an overflow that has just ended.
fn Model.loss_charge(self, loss: ModelLoss, time: Int) -> i128 {
  if time == 0 { return 0 }
  all_running = @time_of(@fast_ticks, loss.slow_ticks) - loss.from
  running = i128(all_running) * time / (@now - loss.from)
  cpu = @header.components[0].microamps
  running_current = if loss.levels[0] == 0 { cpu[1] } else { cpu[loss.levels[0]] }
  var charge = i128(running_current) * running + i128(cpu[0]) * (time - running)
  for other in 1..loss.levels.size {
    charge += i128(@header.components[other].microamps[loss.levels[other]]) * time
  }

  charge
}

fn Model.charge_loss(edit self, loss: ModelLoss) {
  (start, end) = @before_edges(loss.from, @now)
  charge = @loss_charge(loss, end) - @loss_charge(loss, start)
  @accounts.get_or_insert("lost", 0) += charge
  @lost_time += end - start
  @add_stretch(loss.from + start, loss.from + end, charge, lost_text, [])
}

// A negative sign takes the shares back.
fn Model.share_out(edit self, charge: i128, payers: [Text], sign: Int) {
  var left = charge
  for place, payer in payers {
    sharing = payers.size - place
    share = (left + sharing - 1) / sharing
    @accounts.get_or_insert(payer, 0) += sign * share
    left -= share
  }
}

fn Model.charge(edit self) {
  from = @now
  @now = @time_of(@fast_ticks, @slow_ticks)
  @unlogged_ticks = 0
  if @loss is not none { return }

  (start, end) = @before_edges(from, @now)
  var uses = List<Text>()
  for component, level in copy @levels {
    var payers = List<Text>()
    for request in @requests {
      if request.component == component { payers.push_unique(@header.features[request.feature]) }
    }

    if level > 0 {
      names = if payers.is_empty() { "unknown (no request)" } else { payers.join(", ") }
      uses.push("{@header.components[component].name} at {level}: {names}")
    }

    if payers.is_empty() { payers = ["unrequested"] }
    if level == 0 { payers = ["idle"] }
    @share_out(i128(@current(component)) * end, payers, 1)
    @share_out(i128(@current(component)) * start, payers, -1)
  }

  responsible = if uses.is_empty() { "idle" } else { uses.join("; ") }
  holders = @requests.filter(open => @levels[open.component] > 0).map(open => open.feature)
  charge = i128(@whole_current()) * (end - start)
  @add_stretch(from + start, from + end, charge, responsible, holders)
}

// The stretches that share each line, with this --min.
pub fn Model.lines(self, minimum: Int) -> List<List<ModelStretch>> {
  var lines = List<List<ModelStretch>>()
  for stretch in @stretches {
    if not (lines.last() is some(line) and joins(stretch, line, minimum)) { lines.push([]) }
    lines[lines.size - 1].push(stretch)
  }

  lines
}

fn joins(stretch: ModelStretch, line: [ModelStretch], minimum: Int) -> Bool {
  first = line[0]
  own = line.filter(earlier => earlier.responsible == first.responsible)
  stretch.responsible == first.responsible
    or (stretch.until - stretch.from < minimum
      and stretch.until - own[own.size - 1].until < minimum
      and stretch.responsible != lost_text
      and first.responsible != lost_text
      and Set.of(stretch.holders).has_all(Set.of(first.holders)))
}

fn Model.flush(edit self) {
  @buffered = 0
  loss = @loss else return
  @charge()
  @charge_loss(loss)
  @loss = none
  @requests.sort_by(request => if request.is_logged { -1 } else { request.slot })
  for edit request in @requests {
    if not request.is_logged { request.since = @now }
    request.is_logged = true
  }
}

// Returns the request that was in the slot.
fn Model.empty_slot(edit self, slot: Int) -> ModelRequest? {
  request = @requests.remove(try @requests.find_where(open => open.slot == slot))
  if @loss is some(loss) and request.is_logged and @is_in_window(loss.from) {
    @ended_in_overflow += 1
  }

  request
}

fn Model.take_step(edit self, step: Step) {
  if @levels[0] == 0 { @slow_ticks += step.wait } else { @fast_ticks += step.wait }
  @unlogged_ticks += step.wait
  if step.action is :flush { return @flush() }

  fields = if step.action is :acquire(_, _, _) { 2 } else { 0 }
  @buffered += 1 + @unlogged_ticks.to_radix(2, 1).size.ceil_div(7) + fields
  @charge()
  if @buffered > @buffer_size and @loss is none {
    @loss = ModelLoss { from: @now, slow_ticks: @slow_ticks, levels: @levels }
  }

  is_logged = @loss is none
  match step.action {
    :set_level(component, level) => @levels[component] = level
    :acquire(slot, feature, component) => {
      if @empty_slot(slot) is some(earlier) and is_logged {
        @leaks.push(earlier.leak(@now, :slot_reused))
      }

      @requests.push(ModelRequest { slot, feature, component, since: @now, is_logged })
    }
    :release(slot) => if @empty_slot(slot) is none and is_logged and @is_in_window(@now) {
      @stray_releases += 1
    }
    else => {}
  }
}

pub fn seconds(time: Int) -> Text { "{time / 1_000_000}.{(time % 1_000_000).zero_pad(6)}" }
pub fn picocoulombs(charge: i128) -> Text { "{charge}".with_commas() }

// A printed line, without the spaces that line up its columns.
pub fn unpadded(line: Str) -> Text { line.words().list().join(" ") }
