// The lines of the commands that list a trace from start to end.
import ./clocks { Event }
import ./trace { Header }
import ./units { seconds }

// The seconds of a month fit in this many columns.
const time_width = 14

pub fn event_line(header: Header, event: Event) -> Text {
  what = match event.change {
    :level(component, level) => "{header.components[component].name} goes to level {level}"
    :acquire(slot, feature, component) =>
      "{header.features[feature]} requests {header.components[component].name} in slot {slot}"
    :release(slot) => "slot {slot} is released"
    :tick => "tick"
    :overflow(overflow) => "overflow: {overflow.dropped.with_noun("record", "records")} lost, until {seconds(event.until)}"
    :end => "end"
  }

  "{seconds(event.at).pad_start(time_width)}  {what}\n"
}
