// Helpers for any list. A place is an index, from 0.

pub fn places_where<T>(items: [T], is_wanted: pure fn(T) -> Bool) -> List<Size> {
  claim every place, item in items {
    if is_wanted(item) { result.has(place) }
  }

  claim every place in result { place < items.size and is_wanted(items[place]) }
  claim is_ascending(result)

  var places = List<Size>()
  for place, item in items {
    if is_wanted(item) { places.push(place) }
  }

  places
}

pub spec fn is_ascending(places: [Size]) -> Bool {
  every later in 0..places.size {
    every earlier in 0..later { places[earlier] < places[later] }
  }
}
