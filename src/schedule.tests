import ./planning/samples

test "a trip is looked up if narrowing or a result could make it work" {
  var state = State {}
  state.travel.put(("town", "hill"), 0)
  state.travel.put(("hill", "town"), 0)
  (first, next) = (samples.visit("a", 800, 1200), samples.visit("b", 700, 800, "hill"))
  expect travel_among(state, [first, next]).between(first, next) == 0

  // The same goes for another visit in that area.
  (early, late) = (samples.visit("c", 600, 600, "hill"), samples.visit("d", 1300, 1300, "hill"))
  travel = travel_among(state, each([first, early, late], [first, late, early]))
  expect travel.between(early, first) == 0 and travel.between(first, late) == 0
}
