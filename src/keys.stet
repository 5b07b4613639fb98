// The names under which values are stored, and changes to those values.
import bytes { Bytes }

// A key such as `total` or `seat[3][14]`. Keys sort by name, and then by their indexes as numbers.
pub data Key { name: Text, indexes: List<Int> = [] }

pub Key is Ordered
pub Key is Bytes

Key is Shown {
  fn text(self) -> Text {
    var text = "{@name}"
    for index in @indexes { text.add("[{index}]") }
    text
  }
}

// A value of none deletes the key.
pub data Change { key: Key, value: Int? }

pub type Values = Map<Key, Int>

pub fn apply(edit values: Values, changes: [Change]) {
  for change in changes {
    if change.value is some(value) {
      values[change.key] = value
    } else {
      values.swap_remove(change.key)
    }
  }
}

expect "{Key { name: "seat", indexes: [3, -14] }}" == "seat[3][-14]"
expect Key { name: "a", indexes: [9] } < Key { name: "a", indexes: [10] }
