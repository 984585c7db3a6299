// Follows the levels and the open slots, to say what an overflow changed. A Meter knows those too,
// but it costs each event and keeps every leak.
import ./trace { Change, ComponentId, Level, Overflow, Slot, level_set_by }

pub type WatchState {
  levels: [Level; trace.max_components] = [trace.resting; trace.max_components],
  is_open: [Bool; trace.max_slots] = [false; trace.max_slots],
}

pub fn WatchState.new() -> WatchState { WatchState {} }

pub fn WatchState.apply(edit self, change: Change) {
  match change {
    :level(component, level) => @levels[component] = level
    :acquire(slot, _, _) => @is_open[slot] = true
    :release(slot) => @is_open[slot] = false
    :overflow(overflow) => {
      for component, edit level in @levels { level = overflow.level_of(component) }
      for slot in @slots_ended_by(overflow) { @is_open[slot] = false }
    }
    :tick | :end => {}
  }
}

// The components that the overflow leaves at another level, in the header's order.
pub fn WatchState.components_changed_by(self, overflow: Overflow) -> List<ComponentId> {
  claim every place in 1..result.size { result[place - 1] < result[place] }
  claim every component: ComponentId {
    result.has(component) == (level_set_by(:overflow(overflow), component) != @levels[component])
  }

  var changed = List<ComponentId>()
  for component, level in @levels {
    if overflow.level_of(component) != level { changed.push(component) }
  }

  changed
}

// The slots whose open requests end in the overflow, lowest first.
pub fn WatchState.slots_ended_by(self, overflow: Overflow) -> List<Slot> {
  claim every place in 1..result.size { result[place - 1] < result[place] }
  claim every slot: Slot {
    result.has(slot) == (@is_open[slot] and ((overflow.kept >> slot) & 1) == 0)
  }

  var ended = List<Slot>()
  for slot, is_open in @is_open {
    if is_open and not overflow.keeps(slot) { ended.push(slot) }
  }

  ended
}
