// Varies a job file for a test. A field is named as the program's messages name it, as in
// `drains[1].height`, and its value is given as JSON.
import json { Tree }

pub fn with_field(source: Str, field: Str, value: Str) -> Text {
  with_fields(source, [(field, value)])
}

pub fn with_fields(source: Str, changes: [(Str, Str)]) -> Text {
  var job = tree_of(source)
  for (field, value) in changes { expect job.put_at(path_to(field), tree_of(value)) }
  job.json()
}

pub fn without_field(source: Str, field: Str) -> Text {
  var job = tree_of(source)
  expect job.remove_at(path_to(field)) is not none
  job.json()
}

pub fn with_another_drain(source: Str, drain: Str) -> Text {
  var job = tree_of(source)
  expect job.push_at(["drains"], tree_of(drain))
  job.json()
}

fn tree_of(source: Str) -> Tree { json.parse(source).tree() }

fn path_to(field: Str) -> List<Str> {
  separators = ascii_set(".[]")
  field.split_in(separators).filter(step => not step.is_empty())
}

test "only the named field changes, and numbers stay as they were written" {
  expect with_field(`{"a": [{"b": 1}, {"b": 1}], "b": 1.50}`, "a[1].b", "1e30")
    == `{"a":[{"b":1},{"b":1e30}],"b":1.50}`
}
