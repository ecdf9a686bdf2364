import system { FakeEnv, FakeLog, FakeStdout }

fn printed(arguments: [Text]) -> Text {
  var stdout = FakeStdout.new()
  code = with Console = edit stdout, Log = FakeLog.new(), Env = FakeEnv { arguments } { main() }
  expect code == 0
  stdout.out.utf8_lossy()
}

test "it describes the fields that it's given" {
  expect printed(["Guten Morgen", "oui"])
    == "Guten Morgen\n  german \"Morg\" \"Gut\" \" Mor\"\noui\n  too_short\n"
}

test "its own last field has four stretches" {
  expect printed([]).lines().last_items(4) == [
    "  - french: Veuillez remplacer la pièce",
    "  - parts: KT-4471-B",
    "  - french: avant lundi.",
    "  - german: Wir brauchen sie so schnell wie möglich.",
  ]
}
