expect cost_text(Ratio(1, 1000)) == "0.001"
expect cost_text(Ratio(1, 1001)) == "<0.001"

expect first_few(["a", "b", "c", "d"]) == "a, b, c, d"
expect first_few(List.filled(1204, Text("a"))) == "a, a, a, a and 1,200 more"
