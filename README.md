# watchtrace
Reads a smartwatch's packed power trace, and says which features used the battery. It replaces the older C reader in legacy/, and can check itself against it. FORMAT.md describes the trace.

## Running it
`stet build` needs a C compiler, and writes tmp/main. Keep the folder main.foreign beside it.

    tmp/main demo tmp/day.wpt --hours 24   # record a made-up watch with the C writer
    tmp/main report tmp/day.wpt            # rank the features, and list requests never released
    tmp/main stretches tmp/day.wpt         # who is responsible for each stretch of time
    tmp/main events tmp/day.wpt            # each event, at its joined time
    tmp/main compare tmp/day.wpt           # the first difference from the C reader, if any

The report begins:

    The trace lasts 86401.589589 s, with 2839.908243 s lost to overflow.

    rank  cause                              picocoulombs     mAh   share
       1  weather                      37,837,058,463,500  10.510   45.2%
       2  workout                      12,504,230,127,500   3.473   14.9%

The exit code is 1 if the trace is damaged, in which case the part before the damage is still shown. It's 2 for a bad argument or file, 3 if output was lost, and 4 if the readers differ. `demo` never replaces a file.

## How charge is divided
A component's charge is its level's current, from the trace's header, times the microseconds that it spent there. That's a whole number of picocoulombs. The mAh and shares are rounded for reading, so they may not add up.

| The component is | Its charge goes to |
|-|-|
| on, and features have requests open for it | those features, equally |
| on, with no request | unknown |
| resting, even if it's requested | idle |
| in time lost to an overflow | unknown, estimated from its last known level |

## What's proved
These hold whenever the code returns an answer.
- The charge of the features, idle use and unknown causes adds up exactly to the total, in the ledger and in the rows that the report is printed from. The total is the components' current times the time.
- A feature is only charged between two events if it then has a request open for a component that's on. A request is open only from its acquire until it's released, its slot is reused, an overflow drops it or the trace ends.
- All of an overflow's time, and all the charge estimated for it, is marked unknown.
- Time never runs backward, and is the ticks counted on the two clocks, rounded down to a microsecond just once.
- Every request that's open at the trace's end is recorded as never released, and neither a release nor an overflow records one.
- The features' rows are in order of charge.
- No file makes the new reader or the joining of the clocks panic.

## What's only tested
- That bytes are read as FORMAT.md says, and as the C reader reads them: on generated traces, and on every cut and every one-byte change of a sample.
- Which clock is in use, which level a component is at, that shares are equal, what goes to idle, and that each event reaches the proved parts. A model of the watch checks these, from the C writer's calls to the ledger.
- Requests whose slot was reused, the stretches, the names on the rows, and all printing.
- All of the C code. It runs in a sandbox with no files and no network.

A month of the demo's watch (10 million events, 37 MB) takes about a second to report on. The trace is held in memory.
