// Gives each stretch its `responsible` text, and folds the brief ones into the line before, so that
// the long ones stand out.
import ./clocks { Time }
import ./labels { Labels }
import ./ledger { Cause }
import ./stretches { Activity, Stretch }
import ./timeline { Timeline }
import ./trace { FeatureId }
import ./window { Window }

// One or more stretches in a row. The span has all their time and charge, and the first's activity.
pub data Line {
  span: Stretch,
  responsible: Text,
  shown_until: Time,     // The end of the latest stretch that has this text.
  brief_count: Int = 0,  // How many of the stretches have another text.
}

fn cause_text(labels: Labels, cause: Cause) -> Text {
  match cause {
    :held(holders) => holders.map(feature => labels.features[feature][..]).join(", ")
    :idle => "idle"
    :unrequested => "unknown (no request)"
    :lost => "unknown (lost to overflow)"
  }
}

fn responsible_text(labels: Labels, activity: Activity) -> Text {
  match activity {
    :lost => cause_text(labels, :lost)
    :known([]) => cause_text(labels, :idle)
    :known(uses) => uses
      .map(use => {
        "{labels.components[use.component]} at {use.level}: {cause_text(labels, use.cause)}"
      })
      .join("; ")
  }
}

fn names(activity: Activity, feature: FeatureId) -> Bool {
  activity is :known(uses) and uses.any(use => use.cause is :held(holders) and holders.has(feature))
}

spec fn is_holder_in(activity: Activity, feature: FeatureId) -> Bool {
  :known(uses) = activity else return false
  any use in uses { use.cause is :held(holders) and holders.has(feature) }
}

// Whether a line may show its own activity in place of another. Lost and known time never mix, and
// no feature may be named for time outside its own requests.
fn may_hide(shown: Activity, hidden: Activity) -> Bool {
  claim result
    == (shown is not :lost and hidden is not :lost and every feature: FeatureId {
      if is_holder_in(shown, feature) { is_holder_in(hidden, feature) }
    })

  if hidden is :lost { return false }
  :known(uses) = shown else return false
  uses.all(use => {
    :held(holders) = use.cause else return true
    holders.all(feature => names(hidden, feature))
  })
}

fn Line.takes_in(self, stretch: Stretch, responsible: Str, minimum: Time) -> Bool {
  // Odd names can give two neighbors the same text, and a minimum of 0 leaves even those apart.
  if minimum == 0 { return false }
  if responsible == @responsible { return true }

  hidden_in_a_row = stretch.until - @shown_until
  hidden_in_a_row < minimum and may_hide(@span.activity, stretch.activity)
}

spec fn charge_of(line: Line?) -> Int {
  if line is some(found) { found.span.charge } else { 0 }
}

// Adds a stretch to the growing line. If it begins a new one, returns the line that it ends.
fn fold(
  edit growing: Line?,
  take stretch: Stretch,
  take responsible: Text,
  minimum: Time,
) -> Line? {
  spec added = old stretch
  spec text = old responsible

  // A stretch joins just if it has the line's text, or ends soon enough and may be hidden.
  spec joins = old growing is some(line)
    and minimum > 0
    and (text == line.responsible
      or (added.until - line.shown_until < minimum
        and may_hide(line.span.activity, added.activity)))
  claim if joins and old growing is some(before) {
    result is none
      and growing is some(line)
      and line.span.from == before.span.from
      and line.span.until == added.until
      and line.span.activity == before.span.activity
      and line.responsible == before.responsible
      and line.shown_until
        == if text == line.responsible { added.until } else { before.shown_until }
      and line.brief_count == before.brief_count + if text == line.responsible { 0 } else { 1 }
  } else {
    result == old growing
      and growing
        == Line { span: added, responsible: text, shown_until: added.until, brief_count: 0 }
  }

  // No charge is lost or counted twice.
  claim charge_of(result) + charge_of(growing) == charge_of(old growing) + added.charge

  // No other text stands for lost time, or names a feature that held nothing in the stretch.
  claim growing is some(line)
    and (line.responsible == text
      or (added.activity is not :lost and every feature: FeatureId {
        if is_holder_in(line.span.activity, feature) { is_holder_in(added.activity, feature) }
      }))

  // Nothing else is shown as lost time.
  claim if growing is some(line) and line.span.activity is :lost { line.responsible == text }

  // A line never goes on for the minimum without its own text.
  claim if minimum > 0 and growing is some(line) { line.span.until - line.shown_until < minimum }

  if edit growing is some(line) and line.takes_in(stretch, responsible, minimum) {
    line.span.until = stretch.until
    line.span.charge += stretch.charge
    if responsible == line.responsible {
      line.shown_until = stretch.until
    } else {
      line.brief_count += 1
    }

    return none
  }

  replace(edit growing, Line { shown_until: stretch.until, span: stretch, responsible })
}

pub fn each_line<E>(
  edit timeline: Timeline,
  labels: Labels,
  window: Window,
  minimum: Time,
  visit: fn(Line) fails E,
) {
  var growing: Line? = none
  stretches.each_stretch(edit timeline, window, stretch => {
    responsible = responsible_text(labels, stretch.activity)
    if fold(edit growing, stretch, responsible, minimum) is some(ended) { visit(ended) }
  })

  if growing is some(last) { visit(last) }
}
