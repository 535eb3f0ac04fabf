import system { FakeLog, FakeStdout }

test "the demo prints what each call does" {
  var stdout = FakeStdout.new()
  code = with Console = edit stdout, Log = FakeLog.new() { main() }
  expect code == 0
  expect stdout.out.utf8_lossy().lines() == [
    "A range projects to several where links cross:",
    "  [have read] -> [habe] [gelesen]",
    "It grows until no link leaves it:",
    "  [have read the book] = [habe das Buch gelesen]",
    "Links follow their words through edits:",
    "  [never read] -> [nie] [gelesen]",
    "  [phone book] -> [Telefonbuch]",
    "Between the cuts lie the blocks that can't be divided:",
    "  [I] = [Ich]",
    "  [have] = [habe]",
    "  [never] = [nie]",
    "  [read the phone book] = [das Telefonbuch gelesen]",
    "Split at a cut, and rejoined:",
    "  [I have] = [Ich habe] and [never read the phone book] = [nie das Telefonbuch gelesen]",
    "  [I have never read the phone book] = [Ich habe nie das Telefonbuch gelesen], with 7 links",
    "Revised in one go, with a move:",
    "  [I've never read the phone book] = [Ich habe nie gelesen das Telefonbuch]",
    "  The last two German words went to [gelesen] [Telefonbuch]",
    "Cut into pieces of at most four words a side:",
    "  [I've never read] = [Ich habe nie gelesen]",
    "  [the phone book] = [das Telefonbuch]",
  ]
}
