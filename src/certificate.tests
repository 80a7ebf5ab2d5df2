test "another spelling is the same certificate" {
  issuer =
    each("control union", " CONTROL  UNION. ", "Contról-Union", "Control\u{200b}\u{3164}Union")
  number = each("tc 2027/01", "TC202701", "TC-২০২৭-০১", "ＴＣ–２０２７–０１")
  expect id_for(issuer, number) == id_for("Control Union", "TC-2027-01")
}

test "another issuer or number is another certificate" {
  ids = [
    id_for("CU", "12"),
    id_for("CU", "13"),
    id_for("IDFL", "12"),
    id_for("CU1", "2"),
    id_for("তুলা", "12"),
  ]
  expect Set.of(ids).size == 5
}

test "a label needs a letter or a digit" {
  expect Label.of(each("", " ", "-/-", "\u{200b}")) is none
  expect Label.of("a".repeat(200)) is not none and Label.of("a".repeat(201)) is none
}

test "case and punctuation never make a new certificate" (issuer: Text, number: Text) {
  expect id_for("{issuer.upper_ascii()}.", "#{number.lower_ascii()}") == id_for(issuer, number)
}
