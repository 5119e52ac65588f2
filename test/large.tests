// It's the time limit that fails this test, if each shortcut costs a pass over all of the edges.
test "a loop that has thousands of small shortcuts is reported promptly" {
  :contradiction(found) = labels.solve(beveled_ring(4096)) else panic("the edges were accepted")
  expect found.culprits.is_empty() and found.net.to_int()?.abs() == 1

  // The ring has one more edge than this, and some of its shortcuts are still taken.
  expect found.steps.size < 4 * 4096
}
