// The whole report, on generated files, against the one that model_report.tests works out.
import server/scenarios
import ../main { run_files }
import ../model { Width }
import ../model_report { Consultation, Drawn }

test "the whole report matches the model's" (drawn: Drawn) with scenarios {
  expect_model_report(Consultation(drawn, each(Width.all)))
}

test "the whole report matches the model's, on a busy consultation" (seed: u64) with scenarios {
  expect_model_report(Consultation(Drawn.busy(seed), each(Width.all)))
}

test "the whole report matches the model's, when few read each submission" (seed: u64)
    with scenarios {
  expect_model_report(Consultation(Drawn.busy(seed, most_readers: 2), each(Width.all)))
}

test "the whole report matches the model's, when --same joins each analyst's names" (
  seeds: (u64, u64),
) with scenarios {
  var expected = Consultation(Drawn.busy(seeds.0, most_readers: each(2, 4)), :few)
  joins = expected.vary_names(seeds.1)
  expect_model_report(expected, joins)
}

fn expect_model_report(expected: Consultation, joins: Str = "") {
  drawn = expected.drawn
  options = "--threshold {drawn.threshold} --top {drawn.top} {joins}"
  for with_analysts in [false, true] {
    flag = if with_analysts { "--analysts" } else { "" }
    result = run_files(expected.codebook(), expected.labels(), "{options} {flag}")
    lines = result.stdout.lines().map(line => line.words().list().join(" "))
    expect lines.filter(line => not line.is_empty()) == expected.report(with_analysts)
    expect result.exit_code == expected.exit_code() and result.stderr == ""
  }
}
