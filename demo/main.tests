import system { FakeLog, FakeStdout }

test "the demo undoes a speedup, spends a budget, and explains a refusal" {
  var stdout = FakeStdout.new()
  code = with Console = edit stdout, Log = FakeLog.new() { main() }
  expect code == 0
  expect stdout.out.utf8_lossy().trim_end() == """
    It takes 24 days, or 16 at best.
      24 to 22 days, at $100 a day: hurry wiring by 2
      22 to 21 days, at $300 a day: hurry plumbing by 1
      21 to 19 days, at $450 a day: hurry plumbing by 2, relax wiring by 2, hurry decorating by 2
      19 to 18 days, at $550 a day: hurry plumbing by 1, hurry decorating by 1
      18 to 17 days, at $1150 a day: hurry kitchen by 1, hurry decorating by 1
      17 to 16 days, at $1600 a day: hurry kitchen by 1, hurry furniture by 1
    With $1000: 20 days, for $950.
      plumbing   ######
      kitchen          ##############
      wiring           #######
      furniture  #############
      decorating              #######
    By day 18: 18 days, for $1950.
      plumbing   ####
      kitchen        ##############
      wiring         ########
      furniture  #############
      decorating              #####
    By day 14: impossible, as plumbing then kitchen takes 16 days.
    """
}
