// Looks from the reading at `start` to the last one.
fn lost_in(loads: [Int], start: Size = 0) -> Size? {
  find(loads.map(load => Reading { line: 0, load, extension: 0 }), start, loads.size - 1)
}

test "the step has to start over a quarter of the highest load so far, and end under 5% of it" {
  expect lost_in([1000, 251, 49, 9000]) == 2
  expect lost_in([1000, 250, 49, 9000]) is none
  expect lost_in([1000, 251, 50, 9000]) is none
  expect lost_in([1000, -1000, 9000]) == 1
}

test "unloading in smaller steps isn't a loss" {
  expect lost_in([1000, 800, 600, 400, 200, 0, 500, 2000]) is none
}

test "only steps after the stretch count, but the highest load may be before it" {
  expect lost_in([1000, 0, 500, 2000], start: 1) is none
  expect lost_in([1000, 0, 500, 49, 2000], start: 2) == 3
}
