// A value for each of some orders. Ids count up from 0, so this is a list. Each handover matches
// the whole log again, and hashing the ids made that much slower.
import ./orders { OrderId }

pub type ById<T> { pub readonly values: List<T?> = [] }

pub fn ById.new<T>() -> ById<T> { ById {} }

pub fn ById.get(self, id: OrderId) -> read T? {
  if id < @values.size and @values[id] is some(value) { value } else { none }
}

pub fn ById.has(self, id: OrderId) -> Bool { @get(id) is not none }

pub fn ById.put(edit self, id: OrderId, take value: T) {
  claim @get(id) is some(kept) and identical(kept, old value)
  claim every other: OrderId { other == id or identical(@get(other), (old self).get(other)) }

  while @values.size <= id { @values.push(none) }
  @values[id] = value
}

pub fn ById.remove(edit self, id: OrderId) {
  claim not @has(id)
  claim every other: OrderId { other == id or identical(@get(other), (old self).get(other)) }

  if id < @values.size { @values[id] = none }
}

test "ids may come in any sequence, and those in between have no value" {
  var names = ById<Text>()
  for id in [3, 0, 5] { names.put(id, "#{id}") }
  for id in [0, 9] { names.remove(id) }
  expect [0, 1, 2, 3, 4, 5, 6, 9].filter(id => names.has(id)) == [3, 5]
  expect names.get(3) == "#3"
}
