// The lines of the commands that list a trace from start to end.
import ./clocks { Event }
import ./ledger { Cause }
import ./stretches { Stretch }
import ./trace { Header }
import ./units { picocoulombs, seconds }

// The seconds of a month fit in this many columns.
const time_width = 14
const charge_width = 19

pub fn event_line(header: Header, event: Event) -> Text {
  what = match event.change {
    :level(component, level) => "{header.components[component].name} goes to level {level}"
    :acquire(slot, feature, component) =>
      "{header.features[feature]} requests {header.components[component].name} in slot {slot}"
    :release(slot) => "slot {slot} is released"
    :tick => "tick"
    :overflow(overflow) => "overflow: {overflow.dropped.with_noun("record", "records")} lost, until {seconds(event.until)}"
    :end => "end"
  }

  "{seconds(event.at).pad_start(time_width)}  {what}\n"
}

fn stretch_columns(from: Str, until: Str, charge: Str, responsible: Str) -> Text {
  times = "{from.pad_start(time_width)}  {until.pad_start(time_width)}"
  "{times}  {charge.pad_start(charge_width)}  {responsible}\n"
}

pub fn stretch_heading() -> Text {
  stretch_columns("from (s)", "until (s)", "picocoulombs", "responsible")
}

fn cause_text(header: Header, cause: Cause) -> Text {
  match cause {
    :held(holders) => holders.map(feature => header.features[feature]).join(", ")
    :idle => "idle"
    :unrequested => "unknown (no request)"
    :lost => "unknown (lost to overflow)"
  }
}

pub fn stretch_line(header: Header, stretch: Stretch) -> Text {
  responsible = match stretch.activity {
    :lost => cause_text(header, :lost)
    :known([]) => cause_text(header, :idle)
    :known(uses) => uses
      .map(use => {
        "{header.components[use.component].name} at {use.level}: {cause_text(header, use.cause)}"
      })
      .join("; ")
  }

  charge = picocoulombs(stretch.charge)
  stretch_columns(seconds(stretch.from), seconds(stretch.until), charge, responsible)
}
