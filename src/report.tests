expect cost_text(Ratio(1, 1000)) == "0.001"
expect cost_text(Ratio(1, 1001)) == "<0.001"

expect first_few(["a", "b", "c", "d"]) == "a, b, c, d"
expect first_few(List.filled(1204, Text("a"))) == "a, a, a, a and 1,200 more"

test "a habit's counts have thousands commas" {
  expect habit_text(:leaning(1200, 3400), []) == "higher 1,200, lower 3,400"
  expect habit_text(:swap(1, 0, 1200), ["a", "b"]) == "b instead of a (1,200)"
  expect habit_text(:coverage((1, 1200), (0, 3400)), ["a", "b"])
    == "adds b (1,200), omits a (3,400)"
}
