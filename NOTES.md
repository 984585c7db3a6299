# Notes

## Rules that must always hold
1. The charge of the features, idle use and unknown causes adds up exactly to the total, in whole units.
2. A feature is never charged outside its own requests, in any window, or named as responsible for time outside them.
3. Time lost to a buffer overflow is always marked unknown, and so is all of its charge. With any window and `--min`, the lines of lost time add up exactly to `report`'s lost time and lost charge.
4. The processor is never costed as on for time that the trace says it slept.
5. Windows that meet add up exactly, cause by cause, to the window that spans them, and so to the whole trace. Each line of `periods` agrees with `report` on that period.
6. Every request that the trace shows was never released is listed, in each window that it began in or was held in. No request is blamed for a release that was lost, or that comes after the window.
7. Time never runs backward, and none of the recorded ticks is lost to rounding, however often the watch changes clocks. No time goes missing unless the counter in use goes all the way around between two accepted calls to the writer, of whatever kind.
8. The new reader reads every file as the old one does, and a trace that's cut short never passes for a whole one. Nor does one with 64 zero bytes where a record should begin, except in `compare`.
9. No feature prints like another feature, like idle use or like the total. No two components print alike.
10. No line of `stretches --min T`, for T above 0, hides T or more in a row of other activity, which is any with another `responsible` text.

## Other rules
**Writing and reading a trace**
- Outside an overflow, a flush writes no record, and its ticks go into the next one. It only logs a tick if they might outgrow the format's 63 bits.
- Both readers take the ticks, and the header's rates and currents, on trust. They accept names that are shared, and an overflow that drops no records or keeps a slot with no open request.
- `compare` compares the header, each record in ticks, and where and why reading stops. It doesn't join the clocks, so it's the only command to accept a record that takes the time to 2^63 microseconds.
- Zeros after the `end` record are reported as extra bytes, however many there are.

**Requests and charge**
- A request that's open at the `end` record was never released, however young it is.
- A release with no open request changes nothing, and is counted.
- A request that began during an overflow counts from the overflow's end.
- A feature's share of a component doesn't depend on how many requests it has open, or on who turned the component on. Picocoulombs that don't divide evenly go one each to the features with the oldest open requests.

**What's printed**
- A feature isn't numbered for being named like a component, nor a component for being named `idle` or `total`.
- Features with equal charge are ranked in the header's order.
- Unreleased requests share a row of the report if they have the same feature, component, slot and ending. The row has their count, the first one's real start and their total time in the window. A request that the window doesn't list has no part in the row, not even as its first.
- Rows of unreleased requests that were held equally long come in the order that their first requests ended. Of those still open at the end or the damage, the oldest comes first.
- A stretch names a component's holders in the order of their oldest open requests. A change in that order starts a new stretch, even if the holders are the same.
- A stretch's charge is the whole watch's, including the components that are resting.

**Windows**
- `report` prints the window's line if either option is given, even `--from 0`. It leaves out the section on requests open where the trace breaks off if none of them is in the window.
- A `--to` exactly at the trace's end leaves out the events and requests that begin at that moment. A later one takes them in, though `report` prints the same `until` for both.
- With `--from` exactly at the end, `stretches` and `periods` print just their headings.
- A bad time or window is refused before the file is opened. If the header is damaged, only that is reported, whatever `--from` is.
