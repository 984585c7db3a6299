// The names that features and components are printed by.
import ./trace { Header }

pub type Labels { pub readonly features: List<Text>, pub readonly components: List<Text> }
  // No two features print alike, and no two components do.
  claim @features.all_distinct(label => label) and @components.all_distinct(label => label)

  // No feature prints like idle use or like the total.
  claim every label in @features { label != "idle" and label != "total" }

// Whether each label is its name, with its number just if another has that name too.
spec fn are_labels_of(labels: [Text], names: [Text]) -> Bool {
  labels.size == names.size and every id, name in names {
    is_shared = any other in 0..names.size { other != id and names[other] == name }
    labels[id] == if is_shared { "{name} ({id})" } else { name }
  }
}

pub fn Labels.new(header: Header) -> Labels {
  proved require header.has_no_spaces()
  claim are_labels_of(result.features, header.features)
  claim are_labels_of(result.components, header.components.map(component => component.name))

  Labels {
    features: labels_of(header.features),
    components: labels_of(header.components.map(component => component.name)),
  }
}

fn labels_of(names: [Text]) -> List<Text> {
  // A name with a space could pass for another's label.
  proved require every name in names { not name.has(' ') }
  claim are_labels_of(result, names) and result.all_distinct(label => label)

  var labels = List<Text>()
  for id, name in names {
    labels.push(if names.count(other => other == name) > 1 { "{name} ({id})" } else { name })
  }

  labels
}

test labels_of {
  []                        => []
  ["alarm", "led", "alarm"] => ["alarm (0)", "led", "alarm (2)"]
  ["a", "a", "a"]           => ["a (0)", "a (1)", "a (2)"]
  ["a", "A", "aa", "a(0)"]  => ["a", "A", "aa", "a(0)"]
  ["idle", "total"]         => ["idle", "total"]
}
