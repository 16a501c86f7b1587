test "a name is kept without the spaces around it, unless it reads as another's" {
  expect accepted("  Toll  tag ", ["Permit"]) == "Toll  tag"
  expect accepted("  Toll  tag ", ["Permit", "toll TAG"]) is none
}

test "a new area gets a number that's free, and a new driver just the next one" {
  expect for_new_area([]) == "Area 1" and for_new_area(["Permit"]) == "Area 2"
  expect for_new_area(["area  3", "AREA 4"]) == "Area 5"
  expect for_new_driver(3) == "Driver 4"
}
