import ./machine
import ./optimizer
import ./parser
import ./report

test "each example has the fate that its summary gives" (kind: Kind, width: Width, seed: Int?) {
  function = parser.parse(generate(kind, width, seed))[0]
  explanation = report.text(function, optimizer.optimize(function).findings)
  expect explanation.contains("Kept") == kind.summary.ends_with("it's kept")
  expect explanation.contains("might skip") == (kind is :laps | :skips | :wraps)
}

test "each 8-bit example does the same once it's optimized, for every n" {
  original = parser.parse(generate(each(Kind.all), :i8, each(none, 1, 2)))[0]
  optimized = optimizer.optimize(original).function
  for n in -128..=127 {
    expect machine.run(optimized, [n], 100_000, _ => {}).outcome
      == machine.run(original, [n], 100_000, _ => {}).outcome
  }
}

expect generate(:sum, :i64, 1) != generate(:sum, :i64, 2)
