// What a trace holds. FORMAT.md has its bytes, and is the source of every limit here.

pub type ComponentId = Int where 0 <= it < 16
pub type FeatureId = Int where 0 <= it < 64
pub type Slot = Int where 0 <= it < 64
pub type Level = Int where 0 <= it < 4
pub type Rate = u32 where it > 0

pub data Component { name: Text, microamps: [u32; 4] }

pub data Header { fast_hz: Rate, slow_hz: Rate, components: List<Component>, features: List<Text> }
