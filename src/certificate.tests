test "another spelling is the same certificate" {
  issuer =
    each("control union", " CONTROL  UNION. ", "Contról-Union", "Control\u{200b}\u{3164}Union")
  number = each("tc 2027/01", "TC202701", "TC-২০২৭-০১", "ＴＣ–２０２７–０１")
  expect id_for(issuer, number) == id_for("Control Union", "TC-2027-01")
}

test "another issuer or number is another certificate" {
  ids = [
    id_for("CU", "12"),
    id_for("CU", "13"),
    id_for("IDFL", "12"),
    id_for("CU1", "2"),
    id_for("তুলা", "12"),
  ]
  expect Set.of(ids).size == 5
}

test "a label needs a letter or a digit" {
  expect Label.of(each("", " ", "-/-", "\u{200b}")) is none
  expect Label.of("a".repeat(200)) is not none and Label.of("a".repeat(201)) is none
}

test "case and punctuation never make a new certificate" (issuer: Text, number: Text) {
  expect id_for("{issuer.upper_ascii()}.", "#{number.lower_ascii()}") == id_for(issuer, number)
}

// If these changed, every saved certificate could be uploaded again as a new one. They're the first
// 16 bytes of the SHA-256 of "controlunion/tc202701" and "বটএমএ/12", worked out by another program.
test "ids are the ones that saved rows have" {
  expect id_for("Contról Union", "TC-2027-01") == "04a0b6d3a8660f419a7cdeb07b793ab2"
  expect id_for("বিটিএমএ", "১২") == "4466ff8b287c1de31c64646b3c6b5dce"
}
