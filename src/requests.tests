test "a malformed argument is refused" {
  expect parse(
    each(
      "SHOW",
      "SHOW -1",
      "SHOW 1 2",
      "ERASE",
      "ERASE Elm",
      "ERASE 1 2",
      "PLACE 1 5",
      "PLACE 1 -5 left",
      "PLACE 1 5 north",
      "PLACE 1 5 left A",
      "PROPOSE 1 5 left 7",
      "REMOVE 1 5 left",
      "REMOVE 1 -5 left 7",
      "REMOVE 1 5 left A",
      "REMOVE 1 5 left 7 7",
      "DEMOLISH 1 5 left",
      "DEMOLISH 1 5 north 7",
      "RANGE 1 left",
      "RANGE 1 north none",
      "RANGE 1 left odd:2-9",
      "RANGE 1 left none none",
      "SHOW 99999999999999999999",
      `ADD "Elm Ashby none none 0,0;1,0`,
      `ADD "Elm"Ashby none none 0,0;1,0`,
      `ADD "" Ashby none none 0,0;1,0`,
      "ADD Elm Ashby odd:2-9 none 0,0;1,0",
      "ADD Elm Ashby none even:0-8 0,0;1,0",
      "ADD Elm Ashby 1-9 none 0,0;1,0",
      "ADD Elm Ashby odd:1 none 0,0;1,0",
      "ADD Elm Ashby prime:2-7 none 0,0;1,0",
      "VIEW 0,0 east,0",
      "UNWATCH 1",
      "ADD Elm Ashby none none 0,0",
      "ADD Elm Ashby none none 0,0;0,0",
      "ADD Elm Ashby none none 0,0;100000001,0",
    )
  ) fails Refusal.bad
}

test "no bytes make the parser panic" (bytes: List<u8>) {
  verb = each("", "ADD ", "PLACE 1 1 left ", "SHOW ")
  _ = parse(concat([verb, bytes])) catch _ { return }
}
