import ./approval { Measured }
import ./baseline
import ./layout
import ./report

test "no baseline is saved from a damaged sample" {
  decision =
    baseline.decide([Measured { fitting: [layout.layouts[0]], quickest: 400, is_damaged: true }])
  expect report.baseline_line(decision, "gold") == "No baseline saved: a sample is damaged\n"
  expect status_after(decision).exit_code == 4
}
