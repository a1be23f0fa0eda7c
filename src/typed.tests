test "a name is the same however it's typed" {
  expect name(each(" Querétaro ", "QUERÉTARO", "quere\u{301}taro")) == "QUERÉTARO"
  expect name(each("", "  ", "a:b", "a=b", "a\nb")) fails Refusal { .. }
}

test "a stop has a time from the dock, in whole minutes" {
  expect stop("San Antonio=4h30m") == Stop { name: "SAN ANTONIO", transit: 270m }
  expect stop(
    each("Dallas", "Dallas=", "=4h", "Dallas=0h", "Dallas=-1h", "Dallas=9", "Dallas=90s")
  ) fails Refusal { .. }
}
