import system { FakeEnv }

test "the defaults are those in README.md"
    with Env = FakeEnv { vars: Map(), arguments: ["backup", "data", "to", "-p", "10"] } {
  chosen = cli.read<Options>("quiet-moment")
  expect (chosen.learn, chosen.max_pause, chosen.exclusions()) == (30s, 2s, Patterns {})
  expect chosen.conditions() == Conditions {
    quiet_for: 250ms,
    temporary: Patterns { wildcards: ["*.tmp", "*.temp", "*.part", "*-journal"] },
  }

  expect chosen.command is :backup(_, _, extra)
    and extra == BackupOptions {
      wait: 10m,
      attempts: 5,
      allow_foreground: false,
      allow_launcher: false,
      allow_empty: false,
      skip_unreadable: false,
      copy_in_pause: [],
    }
}

test "a pattern that no path below the data folder could match is refused" {
  expect Pattern.of(each("/a", "./a", "a/", ".", "..", "../data/a", "a//b", "a/./b", "a/../b"))
    is none
  expect Pattern.of(each("", "a", ".a", "..a", "a/.b/*", "*.")) is not none
}
