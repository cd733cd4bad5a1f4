import sim

test "the job starves without claims, and is served with them" {
  sim.set_max_delay(0ms)
  _ = main()
  lines = Console.print.calls.map(call => call.args.t)
  expect lines.size == 6
  expect lines[1].contains("would claim") and lines[2].starts_with("The job starved")
  expect lines[4].contains("has claimed") and lines[5].starts_with("The job got 700 bytes")
}
