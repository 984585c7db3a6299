// The names that features and components are printed by.
import ./trace { Header }

pub type Labels { pub readonly features: List<Text>, pub readonly components: List<Text> }
  // No two features print alike, and no two components do.
  claim @features.all_distinct(label => label) and @components.all_distinct(label => label)

  // No feature prints like idle use or like the total.
  claim every label in @features { label != "idle" and label != "total" }

// The report has rows with these names among the features' own, so no feature may print like one.
// Its other rows have a space in their names, which no feature's name has.
pub const idle_row = "idle"
pub const total_row = "total"
const row_names: List<Text> = [idle_row, total_row]

// Whether each label is its name, with its number just if that name is reserved or shared.
spec fn are_labels_of(labels: [Text], names: [Text], reserved: [Text]) -> Bool {
  labels.size == names.size and every id, name in names {
    is_shared = any other in 0..names.size { other != id and names[other] == name }
    labels[id] == if is_shared or reserved.has(name) { "{name} ({id})" } else { name }
  }
}

pub fn Labels.new(header: Header) -> Labels {
  proved require header.has_no_spaces()
  claim are_labels_of(result.features, header.features, ["idle", "total"])
  claim are_labels_of(result.components, header.components.map(component => component.name), [])

  Labels {
    features: labels_of(header.features, reserved: row_names),
    components: labels_of(header.components.map(component => component.name), reserved: []),
  }
}

fn labels_of(names: [Text], reserved: [Text]) -> List<Text> {
  // A name with a space could pass for another's label.
  proved require every name in names { not name.has(' ') }
  claim are_labels_of(result, names, reserved) and result.all_distinct(label => label)

  var labels = List<Text>()
  for id, name in names {
    is_ambiguous = reserved.has(name) or names.count(other => other == name) > 1
    labels.push(if is_ambiguous { "{name} ({id})" } else { name })
  }

  labels
}

test labels_of {
  [], []                               => []
  ["alarm", "led", "alarm"], []        => ["alarm (0)", "led", "alarm (2)"]
  ["a", "a", "a"], []                  => ["a (0)", "a (1)", "a (2)"]
  ["a", "A", "aa", "a(0)"], []         => ["a", "A", "aa", "a(0)"]
  ["idle", "total"], []                => ["idle", "total"]
  ["idle", "total", "Idle"], row_names => ["idle (0)", "total (1)", "Idle"]
  ["idle", "idler", "idle"], row_names => ["idle (0)", "idler", "idle (2)"]
}
