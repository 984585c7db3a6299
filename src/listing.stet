// The lines of the commands that list a trace from start to end.
import ./clocks { Event, Time }
import ./folding { Line }
import ./labels { Labels }
import ./ledger { Charge }
import ./meter { Usage }
import ./report
import ./trace { Overflow }
import ./units { average_microamps, picocoulombs, seconds }
import ./watch_state { WatchState }

// The seconds of a month fit in this many columns.
const time_width = 14
const charge_width = 19
const current_width = 14
const spaces = " ".repeat(charge_width)

fn overflow_text(labels: Labels, before: WatchState, overflow: Overflow, until: Time) -> Text {
  dropped = overflow.dropped.with_noun("record", "records")
  var text = "overflow: {dropped} lost, until {seconds(until)}"
  for component in before.components_changed_by(overflow) {
    text.add("; {labels.components[component]} is now at level {overflow.level_of(component)}")
  }

  for slot in before.slots_ended_by(overflow) { text.add("; slot {slot} ended") }

  text
}

pub fn event_line(labels: Labels, before: WatchState, event: Event) -> Text {
  what = match event.change {
    :level(component, level) => "{labels.components[component]} goes to level {level}"
    :acquire(slot, feature, component) =>
      "{labels.features[feature]} requests {labels.components[component]} in slot {slot}"
    :release(slot) => "slot {slot} is released"
    :tick => "tick"
    :overflow(overflow) => overflow_text(labels, before, overflow, event.until)
    :end => "end"
  }

  "{seconds(event.at).pad_start(time_width)}  {what}\n"
}

// The spaces that line a cell up on the right. Unlike pad_start, this allocates nothing.
fn padding(cell: Str, width: Size) -> Str { spaces[..max(width - cell.size, 0)] }

// The columns that a stretch's line and a period's both begin with.
fn span_columns(from: Str, until: Str, charge: Str) -> Text {
  (from_pad, until_pad) = (padding(from, time_width), padding(until, time_width))
  "{from_pad}{from}  {until_pad}{until}  {padding(charge, charge_width)}{charge}"
}

fn span_heading() -> Text { span_columns("from (s)", "until (s)", "picocoulombs") }

fn span_text(from: Time, until: Time, charge: Charge) -> Text {
  span_columns(seconds(from), seconds(until), picocoulombs(charge))
}

pub fn stretch_heading() -> Text { "{span_heading()}  responsible\n" }

pub fn stretch_line(line: Line) -> Text {
  span = span_text(line.span.from, line.span.until, line.span.charge)
  if line.brief_count == 0 { return "{span}  {line.responsible}\n" }
  "{span}  {line.responsible} (+{line.brief_count} brief)\n"
}

fn period_columns(span: Str, current: Str, lost: Str, cause: Str) -> Text {
  "{span}  {current.pad_start(current_width)}  {lost.pad_start(time_width)}  {cause}\n"
}

pub fn period_heading() -> Text {
  period_columns(span_heading(), "microamperes", "lost (s)", "largest cause")
}

pub fn period_line(labels: Labels, period: Usage) -> Text {
  total = period.ledger.total
  period_columns(
    span_text(period.from, period.until, total),
    average_microamps(total, period.until - period.from),
    seconds(period.lost_time),
    report.largest_cause(labels, period.ledger) else "-",
  )
}
