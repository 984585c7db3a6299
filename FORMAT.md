# The trace format
A trace is a header and then records, of which the last is `end`. The types u8, u32 and u64 are little-endian. A *number* takes 1 to 9 bytes: each holds seven bits, lowest first, and has its top bit set if another follows. A *name* is a u8 size from 1 to 31, and then that many bytes from `!` to `~`.

## Header
| Field | Type |
|-|-|
| Magic | The bytes `WPT1` |
| Ticks a second of the fast clock, then of the slow one | Two u32, neither 0 |
| Count of components | u8, 1 to 16 |
| For each component, its name and its current at levels 0 to 3, in microamperes | A name and four u32 |
| Count of features | u8, 0 to 64 |
| For each feature, its name | A name |

A component rests at level 0, and is on at levels 1 to 3. All components start at level 0.

**Component 0 is the processor.** The watch is asleep, and uses the slow clock, while that is at level 0. Otherwise it's running, and uses the fast clock.

## Records
Each record is a tag byte, a number of ticks since the record before, and then its own fields. The ticks are those of the clock that was in use *before* the record. The writer also counts them at each flush, so they can be more than a 32-bit counter holds.

| Tag | Record | Its own fields | Meaning |
|-|-|-|-|
| `00llcccc` | level | | Component `c` goes to level `l` |
| `01rrrrrr` | acquire | u8 feature, u8 component | The feature asks for the component to stay on, in request slot `r` |
| `10rrrrrr` | release | | The request in slot `r` ends |
| `11000000` | tick | | Only time passes. The firmware logs one if a 32-bit counter could otherwise go all the way around between two calls to the writer |
| `11000001` | end | | The trace ends, and no byte may follow |
| `11000010` | overflow | Three numbers: fast ticks, slow ticks, records dropped. Then u32 levels, u64 kept | See below |

Any other tag is damage, and so is a component or a feature that the header doesn't list. There is no checksum.

Two zero bytes are a valid record, but every command except `compare` takes 64 in a row, from where a record should begin, for damage.

## Overflows
When a record doesn't fit in the watch's buffer, the writer drops it and all later ones until the buffer is flushed. Then it writes an overflow record, whose time is that of the first record dropped.

- The lost time is the fast ticks (spent running) plus the slow ticks (spent asleep). The next record counts from its end.
- Bits `2c` and `2c + 1` of `levels` give component `c`'s level afterward. Those of components that the header doesn't list are 0.
- Bit `r` of `kept` is set if the request in slot `r` stayed open throughout. The other requests ended in the lost time.
- Each request that began in the lost time and is still open follows as an acquire with 0 ticks.
