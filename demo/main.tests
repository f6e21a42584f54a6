import system { FakeStdout }

test "the deployments' effect is found, and none is made up for the backups" {
  set_time_limit(120s)
  var stdout = FakeStdout.new()
  with Console = edit stdout { main() }

  (deploys, backups) = stdout.out.utf8_lossy().cut_text("backup:")
  expect deploys.contains("peak of 4.5 ± 0.3 ms after 8 s\n  recovered 19 s later\n")
  expect backups is some(report) and report.ends_with("no peak stands out\n")
}
