# watchtrace
watchtrace tells you which features of a smartwatch used its battery. A prototype watch keeps a packed trace of the levels of its components, such as the radio, and of each feature's requests to keep a component on. The watch times them by a fast clock while it runs, and by a slow one while it sleeps. This command reads that trace, joins the two clocks into one time, divides the charge among the features, and lists the requests that were never released.

It replaces the older C reader in legacy/, and can check itself against that reader. FORMAT.md describes the trace, and NOTES.md has the finer rules.

## Running it
Build the program with `stet build`, which needs a C compiler. That writes tmp/main, and the folder main.foreign, which has to stay beside it. If you have no trace, `demo` records a made-up watch with the C writer. It never replaces a file. Then `report` ranks the features.

    $ stet build
    $ tmp/main demo tmp/day.wpt --hours 24
    $ tmp/main report tmp/day.wpt
    The trace lasts 86401.589589 s, with 2839.908243 s lost to overflow.

    rank  cause                              picocoulombs     mAh   share
       1  weather                      37,837,058,463,500  10.510   48.0%
       2  workout                      12,504,230,127,500   3.473   15.9%
       3  heart_rate                   11,842,436,401,500   3.290   15.0%
       4  notifications                 7,111,331,954,000   1.975    9.0%
       5  watch_face                    6,270,116,350,000   1.742    8.0%
       6  steps                           905,212,800,000   0.251    1.1%
          idle                            906,533,320,523   0.252    1.2%
          unknown: on with no request      41,600,769,600   0.012    0.1%
          unknown: lost to overflow     1,337,797,367,863   0.372    1.7%
          total                        78,756,317,554,486  21.877  100.0%

    Requests never released: 1
    feature  component  slot  times    first (s)      held (s)  until
    weather  radio         8      1  3000.055194  83401.534395  the trace's end

    Requests that ended in an overflow: 24
    Releases with no open request: 0

Here the weather feature used nearly half of the charge, because it asked for the radio after 50 minutes and never released it.

## How charge is divided
Each component has four levels. It's resting at level 0, and on at the others. Its charge is its level's current, from the trace's header, times the microseconds that it spent there. That's a whole number of picocoulombs. The mAh and shares are rounded for reading, so they may not add up.

| The component is | Its charge goes to |
|-|-|
| on, and features have requests open for it | those features, equally |
| on, with no request | unknown |
| resting, even if it's requested | idle |
| in time lost to an overflow | unknown |

An overflow happens when the watch's buffer fills, and it drops records until the buffer is flushed. The charge for lost time is an estimate, since the trace only says how long the watch ran and how long it slept. An overflow's running part is what its fast ticks alone add to the joined time, in whole microseconds, and the rest is asleep. Asleep, the processor is costed at level 0. Running, it's costed at its last known level, or at level 1 if that is 0. The other components stay at their last known levels. So the estimate can be far too high or too low, if a component changed level in the lost time.

The watch keeps each request in a numbered slot. A request counts as never released if its slot is reused while it's open, or if it's still open at the trace's end. If the trace breaks off before its end, the requests that are open there are listed apart, and aren't blamed.

## Finding when the battery drained
`periods` cuts the trace into hours, or into periods of `--every T`, and gives each one's charge and largest cause. The last period may be shorter than the others. One with no charge has `-` for its cause.

    $ tmp/main periods tmp/day.wpt --to 2h
          from (s)       until (s)         picocoulombs    microamperes        lost (s)  largest cause
          0.000000     3600.000000   14,047,919,482,602        3902.200      117.996170  workout
       3600.000000     7200.000000    2,822,536,883,925         784.038      117.996170  weather

To look at just the bad time, give `report`, `periods`, `stretches` or `events` a window, as in `report tmp/day.wpt --from 22m --to 40m`. The window includes `--from`, which is 0 by default, and not `--to`, which has no limit by default. A time has up to six decimal places, and is in seconds unless it ends with `m`, `h` or `d`: `90`, `0.25s` or `1.5h`. A `--from` past the end of what can be read is refused.

The whole trace is still read. So earlier levels and requests carry into the window, damage anywhere exits with 1, and a request that's released after the window isn't blamed. One that was never released is listed if it began in the window or was held for some of its time. Its `held` is just the time in the window, while `first` and `until` are the real ones. The report's last two counts cover the window's events, taking an overflow at its start. `events` also prints an overflow that reaches into the window.

Where a window's edge falls between two events, each cause gets, before the edge, what it would if the trace ended there. Where it falls inside an overflow, the running part is divided in proportion to the time, rounding what's before the edge down to a microsecond. Either way, the rest of the charge falls after the edge.

## Finding who was responsible
`stretches` lists each stretch of time in which the same features held the same components on. With `--min T`, it folds brief stretches into the line before, so that the long ones stand out. T is written as for `--from`, and a stretch is brief if its part in the window lasts less than that. `--min 0` folds nothing.

    $ tmp/main stretches tmp/day.wpt --to 4 --min 0.01
          from (s)       until (s)         picocoulombs  responsible
          0.000000        0.006000           10,842,000  cpu at 1: steps
          0.006000        4.000000           84,214,000  idle (+3 brief)

The first stretch begins a line. A later one joins the line before if it has the same `responsible` text. A brief one with other text joins if it ends less than T after the line's latest stretch with the line's own text, so a line never hides T or more in a row. The line gains its time and charge, keeps its own text, and ends with a count of the stretches whose text differed. So its charge can include other features' use. The lines cover the same time as without `--min`, and add up to `report`'s total.

Three kinds of brief stretch begin a new line anyway:
- Time lost to an overflow only joins a line of lost time, so it's always marked unknown.
- Nothing else joins a line of lost time, so those lines add up exactly to `report`'s lost time and lost charge for the window.
- A stretch doesn't join a line that names a feature that it doesn't name itself, so no feature is responsible for time outside its own requests.

A line can still hide a lot, so keep T below the stretches that you want to see, and ask `report` about a line's window if its charge looks high:
- There's no limit on the total. Any number of runs shorter than T can be hidden, as long as the line's own text comes between them, even for a microsecond. So a GPS that's on for 0.9 s of every second can be one `idle` line under `--min 1`.
- Charge isn't looked at, so one hidden stretch can have most of a line's.
- A component that the line names may be off, or at another level, in the time that's hidden.
- Names with commas can give different holders the same text. Their stretches join however long they are, and aren't counted.

## Looking at the events
`events` lists each record of the trace, at its time in seconds.

    $ tmp/main events tmp/day.wpt --from 1262 --to 1380.03
       1262.023209  steps requests cpu in slot 0
       1262.023209  cpu goes to level 1
       1262.029209  overflow: 480 records lost, until 1380.025379; slot 0 ended
       1380.025379  steps requests cpu in slot 0

An overflow's line goes on with each component whose level differs from before it, in the header's order, as in `radio is now at level 0`. Then it has each slot whose open request it ended, lowest first. The line is the same in any window. A level that changed and changed back in lost time isn't shown, and nor is a request that both began and ended there.

`compare` runs the old C reader on the trace too, and prints the first difference between the readers, if there is one.

    $ tmp/main compare tmp/day.wpt
    Both readers give the same 338,563 events.

## How names are printed
Features that have exactly the same name are printed with their numbers in the header, counting from 0, as in `alarm (0)` and `alarm (2)`. So are components. A feature named exactly `idle` or `total` always has its number, once, as in `idle (1)`. A feature named `-` prints like the mark in `periods` for no charge.

## Exit codes
| Code | What it means |
|-|-|
| 0 | The command succeeded. |
| 1 | The trace is damaged. The part before the damage is still shown. |
| 2 | An argument or a file is bad. Without main.foreign, every command exits with 2. |
| 3 | The output or the help couldn't be written. |
| 4 | `compare` found that the readers differ. |
| 101 | The C code, which `demo` and `compare` use, couldn't start or was killed. A run-time check that fails also exits with 101. |
| 141 | A closed pipe, as after `\| head`, ended the program quietly. |

## Limits
- Exit code 0 means that a trace is well formed, and not that it's unchanged. There's no checksum, and most one-bit changes pass.
- Where a record should begin, 64 zero bytes in a row are damage to `report`, `periods`, `stretches` and `events`. `compare` reads them as the old reader does, so it can pass a trace that they refuse.
  - Fewer zeros are read as records that put the processor at level 0. They can still hide time, charge and requests, or invent a leak.
  - Zeros that begin inside a record or the header are first read as its fields, and the count starts at the next record. So the last event before the damage can be wrong, and it can take 81 zeros to be noticed.
  - A block of any other byte isn't looked for.
  - A watch that really sets its processor to level 0 32 times in a row, each with no ticks, writes those same bytes, and its trace is called damaged.
- Times come from the ticks, and can drift from a wall clock by up to a slow tick for each sleep. The demo's watch gains 1.6 s a day.
- A request whose slot is reused in lost time only counts as ended in an overflow. It isn't listed as never released.
- `demo` and `compare` can't start their C code under a very small limit on file size, such as `ulimit -f 1`.

## What's proved
`stet prove` proves the rules below for every input. They hold unless a run-time check stops the program. The rules about charge, requests, stretches, windows and time are proved one step at a time. Three jobs around them are only tested: decoding the file's values, passing the right options and results between the proved parts, and printing.

**Charge**
- The charge of the features, idle use and unknown causes adds up exactly to the total, and so do the report's rows.
- Outside lost time, each component is costed at the level that the trace last gave it. The total is that charge, plus the estimate for lost time.
- Between two events, a feature pays an equal share, to within a picocoulomb, of each component that's on and that it has a request open for. It pays nothing else. Idle use is just what the resting components draw.
- An overflow record is never read as another kind. All of its time, and all the charge estimated for it, is marked unknown.
- That estimate follows the rule above. The processor is never costed as on for the part of an overflow that it slept, and that part is less than a microsecond from what the slow ticks say.
- Each of the report's rows of charge has its own feature's or cause's name, and the features' rows are in order of charge.

**Stretches**
- The stretches cover the trace's time in the window, with no gap or overlap.
- A stretch in lost time is marked lost. Any other lists the components that were on, each with just the features that held it throughout.
- Given its `responsible` text, each stretch joins the line before or begins a new one by the rules for `--min` above. Its charge is added exactly once.
- A stretch of lost time never joins a line with a different text. Nor does any other stretch, if that line is of lost time, or names a feature that held nothing in it.
- With a T above 0, a line always ends less than T after its latest stretch with its own text.

The `responsible` text and the printed lines are only tested, with or without `--min`. The tests check that the lines cover the window, and add up to `report`'s total, lost time and lost charge. They also measure what each line hides in a row.

**Requests**
- A request is open from its acquire until it's released, its slot is reused, an overflow drops it or the trace ends.
- A request is recorded as never released if its slot is reused outside lost time, or if it's open at the trace's `end` record. No other is.

**Windows**
- In `report`'s window, each cause gets just what the rules above give it, wherever the edges fall. The causes add up exactly to the window's total.
- Two windows that meet add up exactly, cause by cause and in lost time, to the window that spans them. The window with no limits has all of the trace's charge.
- A feature is only charged in a window if it held a component that was on, for some of the window's time outside an overflow. The window's part of an overflow is all lost time, and its charge is unknown.
- The report's count of requests never released has just those that began in the window or were held for some of its time. One that's released after the window isn't counted. The rows under that count are only tested.
- The periods follow one another from the window's start to its end, or to the end of what can be read. None is empty, and only the last can be short. Their charges are only tested.

**Time**
- Time never runs backward, and is the ticks counted on the two clocks, rounded down to a microsecond just once. The fast clock counts while the processor is on, and the slow one otherwise.
- Each record that's read becomes one event, in order. The two exceptions are damage: a record that begins a run of 64 zero bytes, and one that takes the time to 2^63 microseconds (292,000 years).

**Output**
- If the output or the help can't be written, the exit code is 3, unless a closed pipe has ended the program first.
- Given the levels and open slots before an overflow, just the components that it changed and the slots that it ended are found, once each and in order. Following those levels and slots through the trace for `events` is only tested.
- No two features are given the same name to print, and no two components are. No feature is given `idle` or `total`. Each keeps its name from the header, and its number is added only when another of its kind shares that name, or it's a feature with one of those two.

**Damage**
- `report`, `periods`, `stretches`, `events` and `compare` only succeed if the file is a header and complete records, the last of them `end`, and all of it was read. No such file can be cut short, at any byte, and still be one. Refusing a complete file for a bad value is only tested.
- No file makes the new reader or the joining of the clocks panic.

## What's only tested
`stet test --scripts` runs the tests. Those of whole commands are in src/commands/, by subject, and each module's own are beside it.

- The tests check that a good trace is accepted, that the values in its header and records are decoded as FORMAT.md says, and that a bad magic, tag or other value is refused, where and why. The new reader is compared with the C reader on generated traces, and on every cut and every one-byte change of a sample.
- They check that a run of zeros is looked for at the byte where each record begins, and that no file with 81 zeros in a row passes.
- They check that `compare` notices a difference.
- They check each stretch's charge, the order of features with equal charge, the grouping of unreleased requests into rows and their times held, the list of those open where a trace breaks off, the report's last two counts, and all printing.
- They check each period's charge, current, lost time and largest cause, and that those agree with `report` on that period.
- They check how times are read from the command line, that bad ones are refused, and which events `events` prints in a window.
- A model of the watch checks that the proved parts work together over a whole trace, from the C writer's calls to the printed report, periods and stretches. It does so on watches with up to 16 components, 64 features and 64 slots, and any rates and currents. Its windows have edges at events, a microsecond from them, between them and inside overflows.
- None of the C code is proved. Its tests include that the writer keeps time across flushes. It runs in a sandbox with no files and no network.

## What's checked at run time
Past the reader and the clocks, the code isn't proved free of panics. An index or a sum that's out of range, or an event that's out of order, would stop the program. Tests run every command on traces with changed bytes.

## Size
A month of the demo's watch (10 million events, 37 MB) takes about a second to report on, and about the same to cut into periods of a minute. The trace is held in memory, twice for `compare`. `report`, `periods` and `stretches` also keep about 50 bytes for each request that was never released. A file that doesn't begin as a trace is refused without being read further.
