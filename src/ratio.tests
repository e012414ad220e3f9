expect Ratio(4, 5).rounded_down() == 0.8
expect Ratio(799_999, 1_000_000).rounded_down() == 0.799
expect Ratio(-1, 3).rounded_down() == -0.334
expect Ratio(-1, 3).exact_text() == "-1/3"
expect Ratio(1, 1).exact_text() == "1"
