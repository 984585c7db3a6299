# Reviews

## 2027-01-07, at fc5d8d3
**No bug found.**

### What was tried
- 4,000 random traces, three windows each, against a separate model. Every line and exit code of `report`, `periods`, `stretches` and `events` matched, apart from padding, which wasn't compared. They had extreme rates and currents, 16 components, 64 features, shared and odd names, missing ends and times past 2^63 microseconds. Edges fell at events, a microsecond from them and inside overflows. `--min` was 0, a stretch's exact length, a microsecond more, and the largest time. The model folds as README.md says, with its two exceptions.
- The C writer on 200,000 random runs, with buffers of 0 to 79 bytes and counters that wrap. The trace had every tick, and the true levels and requests outside lost time.
- A trace cut at 750 places, and then left so, or followed by zeros, by 0xff bytes or by a whole trace. A trace twice over, and one rewritten while it was read. No partial one passed for whole.
- Links, pipes, the program's own output as input, closed and full outputs, and 25 odd times.
- A year of the demo (6 to 15 s a command), and a 4.4 GB trace through `report` and `compare`. Ten million events with all 64 slots held took 6 s to report, and 28 s to fold.

### For the owner to decide
Each of these follows README.md or NOTES.md, but could mislead a user. The worst is first. day.wpt is the demo's day.

1. **`--min` can call the heaviest use idle.** `stretches day.wpt --from 1800 --to 2800 --min 1` prints one line, `idle (+1917 brief)`, of 12,829,469,087,847 pC. That's the whole workout, with the GPS on for 15 minutes. The step count makes every stretch brief, and the ticket puts no limit on what a line takes in. Should there be one?
2. **`--min` can call known time lost** (NOTES.md's second question). `stretches day.wpt --min 1` ends with 85,140 s and 99% of the day's charge as `unknown (lost to overflow) (+165304 brief)`. `report` says that 2,840 s and 1.7% were lost.
3. **`--min` can show a component as on after it went off.** If `workout` holds the GPS for 10 s, and then only the processor for 4 s, `--min 5` prints `gps at 1: workout (+1 brief)` for all 14 s.
4. **Some brief stretches keep their own line, against the ticket's words** (NOTES.md's first question). `stretches day.wpt --from 30.5 --to 32 --min 0.01` gives the 6 ms at 31.000556 a line, since `notifications` has just let go.
5. **A block of zeros usually passes as whole.** Zeroing each 4,096-byte block of day.wpt in turn, 225 of 287 exit with 0. With the block at byte 40,960, `weather` falls from first to last, 290 s vanish, and the report says that no request leaked. Having no checksum is settled, but README.md only gives the example of one bit. Two zero bytes are a valid record, so should a long run of them get a warning?

These limits are already settled, and behave as README.md says:
- A request that's held for an hour, and whose slot is then reused in lost time, isn't listed as never released.
- A GPS that's on when an hour's overflow begins is costed for the whole hour, though it's off by the end.
- Under `ulimit -f 1`, `compare` can't start its C code. It exits with 101, which README.md doesn't list, and blames "too many open files".

## 2027-01-08, at ffa39c3
**No bug found.** This review looked where the one above didn't.

### What was tried
- `demo` onto existing files, folders, devices, dangling and looping links, and odd names. Eight at once onto one name, and 150 runs that were sent a signal near their end. It never replaced a file, or left part of a trace under the name that it was given.
- The C code's process killed, paused for 70 s and missing. The program run through a link, with no environment, and with its standard streams closed. No failure passed for success.
- Options repeated, misplaced, empty, joined by `=` and after `--`, and the help of every command.
- 6,000 traces built byte by byte, through all five commands that read one. They had padded and 9-byte numbers, arbitrary overflows, about 4,096 or 8,192 records (where `compare`'s batches end), and bytes changed, inserted or cut. The readers never differed, and nothing panicked. The commands gave the same exit code and error, except that `compare` doesn't limit the time, as NOTES.md says.
- The C writer and reader under the address and undefined-behavior sanitizers, on 300,000 runs with refused calls and damaged bytes.
- A named pipe whose writer is late or slow, pipes that don't block, and a terminal.
- 65,536 different rows of unreleased requests, ten million leaks, and two million overflows. No command took over 9 s. Its own process's memory was as README.md says.
- The 23 given cases, against the built program.

### For the owner to decide
None of these breaks a rule, but each could mislead a user. The worst is first. The watch here draws 9 µA at rest, and its GPS draws 11,000 µA at level 2.

1. **The estimate for lost time can be a thousand times too low.** The GPS goes on as an hour's overflow begins, and the overflow record says that it's on at the end. That hour used 11 mAh, but `report` gives it 0.009, and `periods` shows 9 µA. This is README.md's rule of last known levels, and the reverse of the settled case above, but here it hides the drain. Neither command says that the figure is an estimate. Should they warn when an overflow ends with other levels than it began with?
2. **`events` doesn't show what an overflow changed.** For that trace, it prints `gps goes to level 0`, and never that the GPS went on. In `events day.wpt --from 1262 --to 1381`, `steps` requests slot 0 twice with no release between. That reads as a leak, though the overflow record says that the first request ended. Should the overflow's line give the new levels and the ended requests?
3. **A feature named `idle` can't be told from idle use in `periods`.** If it holds the GPS for one hour, and the watch rests for the next, both hours' largest cause is `idle`. NOTES.md says that such a name isn't numbered.
4. **A request that's 3 ms old at the `end` record counts as never released,** as NOTES.md says. So stopping a recording during a step count blames `steps`. Only its `held` shows that it's harmless.

Smaller things:
- If the C code's process is killed, `compare` and `demo` exit with 101, which README.md doesn't list.
- Without main.foreign beside the program, even `report` exits with 2, though it calls no C code.
- A `demo` that's killed while it saves can leave a hidden `.saving~` file. Running it again with the same name removed that.
