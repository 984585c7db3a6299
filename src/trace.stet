// What a trace holds. FORMAT.md has its bytes, and is the source of every limit here.

pub const max_components = 16
pub const max_features = 64
pub const max_slots = 64
pub const processor = 0  // The component whose level decides which clock is in use.
pub const resting = 0    // The level of a component that isn't on.

pub type ComponentId = Int where 0 <= it < max_components
pub type FeatureId = Int where 0 <= it < max_features
pub type Slot = Int where 0 <= it < max_slots
pub type Level = Int where 0 <= it < 4
pub type Rate = u32 where it > 0
pub type Number = Int where it >= 0

pub data Component { name: Text, microamps: [u32; 4] }

pub data Header { fast_hz: Rate, slow_hz: Rate, components: List<Component>, features: List<Text> }
  where 1 <= components.size <= max_components and features.size <= max_features

pub spec fn Header.has_no_spaces(self) -> Bool {
  @features.all(name => not name.has(' '))
    and @components.all(component => not component.name.has(' '))
}

pub data Overflow {
  fast_ticks: Number,
  slow_ticks: Number,
  dropped: Number,
  levels: u32,
  kept: u64,
}

// A component's level after the lost time.
pub fn Overflow.level_of(self, component: ComponentId) -> Level { (@levels >> (2 * component)) & 3 }

// Whether the slot's request stayed open through the lost time.
pub fn Overflow.keeps(self, slot: Slot) -> Bool { ((@kept >> slot) & 1) == 1 }

pub type Change =
  | level(component: ComponentId, level: Level)
  | acquire(slot: Slot, feature: FeatureId, component: ComponentId)
  | release(slot: Slot)
  | tick
  | overflow(Overflow)
  | end

// The level that a change gives a component, if it gives it one, in FORMAT.md's words.
pub spec fn level_set_by(change: Change, component: ComponentId) -> Int? {
  match change {
    :level(changed, level) if changed == component => level
    :overflow(overflow) => (overflow.levels >> (2 * component)) % 4
    else => none
  }
}

// Whether the header lists every component and feature that the change names.
pub fn Header.lists(self, change: Change) -> Bool {
  match change {
    :level(component, _) => component < @components.size
    :acquire(_, feature, component) => feature < @features.size and component < @components.size
    :overflow(overflow) => (u64(overflow.levels) >> (2 * @components.size)) == 0
    :release(_) | :tick | :end => true
  }
}

// The ticks are since the record before, by the clock that was then in use.
pub data Record { offset: Size, ticks: Number, change: Change }

pub table Problem | message: Str {
  not_a_trace     | "this isn't a watch power trace"
  bad_header      | "the header has a rate, a count or a name that isn't allowed"
  cut_short       | "the trace is cut short"
  bad_tag         | "a record is of no known kind"
  long_number     | "a number is longer than 9 bytes"
  unlisted        | "a record names a component or a feature that the header doesn't"
  extra_bytes     | "there are bytes after the trace's end"
  too_long        | "the trace lasts over 292,000 years"
  zero_run        | "the trace has a run of zero bytes"
}

// The offset is where the damaged record begins, or 0 for the header.
pub data Damage { offset: Size, problem: Problem }

// What a reader found next. Nothing can be read after anything but a record.
pub type Reading = record(Record) | finished | damaged(Damage)
