fn protecting(pattern: Str, links: [Link] = []) -> Protection {
  Protection.new(plan.parse("logger oxylog\ndelete *\nprotect {pattern}").protected, Set(), links)
}

test "a protected folder covers everything in it, in any case" {
  protection = protecting(each("readings", "./readings", "readings/**", "readings/*"))
  expect protection.covers("readings/a.tmp")
  expect protection.covers("readings/2026/.hidden")
  expect protection.covers("READINGS/a.tmp")
  expect not protection.covers("readings.tmp")
  expect not protection.covers("cache/a.tmp")
}

expect protecting("*.csv").covers("a/b/c.csv")
expect protecting("readings").covers("relief.plan")

test "what a protected link leads to is protected, through any number of links" {
  protection = protecting("readings", [
    Link { path: "store/today", target: "spool/today.tmp" },
    Link { path: "store/loop", target: "store" },
    Link { path: "readings", target: "store" },
    Link { path: "shortcut", target: "cache" },
  ])

  expect protection.covers("store/a.tmp") and protection.covers("spool/today.tmp")
  expect not protection.covers("spool/other.tmp") and not protection.covers("cache/a.tmp")
}

test "a link on the way to the readings protects its target" {
  links = [Link { path: "readings", target: "store" }]
  expect protecting("readings/*.csv", links).covers("store/a.csv")
  expect not protecting("*.csv", links).covers("store/a.tmp")
}

expect protecting("readings", [Link { path: "readings", target: "" }]).covers("cache/a.tmp")
