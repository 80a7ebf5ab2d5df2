test "another spelling is the same certificate" {
  issuer =
    each("control union", " CONTROL  UNION. ", "Contról-Union", "Control\u{200b}\u{3164}Union")
  number = each("tc 2027/01", "TC202701", "TC-২০২৭-০১", "ＴＣ–２０２７–０１")
  expect id_for(issuer, number) == id_for("Control Union", "TC-2027-01")
}

test "another issuer or number is another certificate" {
  ids = [
    id_for("CU", "12"),
    id_for("CU", "13"),
    id_for("IDFL", "12"),
    id_for("CU1", "2"),
    id_for("তুলা", "12"),
  ]
  expect Set.of(ids).size == 5
}

test "a label needs a letter or a digit" {
  expect Label.of(each("", " ", "-/-", "\u{200b}")) is none
  expect Label.of("a".repeat(200)) is not none and Label.of("a".repeat(201)) is none
}

test "case and punctuation never make a new certificate" (issuer: Text, number: Text) {
  expect id_for("{issuer.upper_ascii()}.", "#{number.lower_ascii()}") == id_for(issuer, number)
}

// Other ways to write a text: in another case, or with other code points for the same characters.
fn respellings(typed: Str) -> List<Text> {
  [
    unicode.upper(typed),
    unicode.lower(typed),
    unicode.fold_full(typed),
    unicode.nfd(typed),
    unicode.nfkc(typed),
  ]
}

test "no character makes a new certificate in another case or form" {
  set_time_limit(120s)
  var splitting = List<Char>()
  for code in 0..=0x10ffff {
    char = Char.of(u32(code)) else continue
    if not unicode.is_printable(char) { continue }
    typed = "{char}"
    others = respellings(typed).filter(other => other != typed)
    if others.any(other => id_for(other, other) != id_for(typed, typed)) { splitting.push(char) }
  }

  expect splitting == []
}

test "no label makes a new certificate in another case or form" (issuer: Text, number: Text) {
  for other in respellings(issuer) { expect id_for(other, number) == id_for(issuer, number) }
  for other in respellings(number) { expect id_for(issuer, other) == id_for(issuer, number) }
}

type Zeros = Int where 0 <= it <= 3
type Value = Int where 0 <= it <= 1100

// One way to type a run of digits: how many zeros lead it, and what comes between its digits.
data Style { zeros: Zeros, is_bengali: Bool, is_spaced: Bool }

fn Style.write(self, value: Value) -> Text {
  zero = if @is_bengali { '০' } else { '0' }
  digits = ("0".repeat(@zeros) + "{value}").bytes.map(digit => {
    "{Char.of(u32(Int(zero) + digit - '0')) else panic("not a digit")}"
  })

  digits.join(if @is_spaced { " -" } else { "" })
}

// A number with a run of digits at its start, in its middle and at its end.
fn id_of(values: [Value; 3], styles: [Style; 3]) -> Text {
  id_for("CU", List.filled_by(3, i => styles[i].write(values[i])).join("x"))
}

test "zeros that lead a run of digits never make a new certificate" (
  values: [Value; 3],
  styles: [Style; 3],
  other_styles: [Style; 3],
) {
  expect id_of(values, styles) == id_of(values, other_styles)
}

test "runs of digits with different values are different certificates" (style: Style) {
  place = each(0..3)
  ids = List.filled_by(1101, value => {
    var values: [Value; 3] = [0, 0, 0]
    values[place] = Value(value)
    id_of(values, [style; 3])
  })

  expect Set.of(ids).size == ids.size
}

test "a run of zeros is still a digit, and an issuer's zeros all count" {
  expect id_for("CU", "0x0x0") != id_for("CU", each("x0x0", "0xx0", "0x0x"))
  expect id_for("CU 01", "1") != id_for("CU 1", "1")
}

// They're the first 16 bytes of the SHA-256 of "controlunion/tc202701" and "বটএমএ/12", worked out
// by another program.
test "ids are the ones that saved rows have" {
  expect id_for("Contról Union", "TC-2027-01") == "04a0b6d3a8660f419a7cdeb07b793ab2"
  expect id_for("বিটিএমএ", "১২") == "4466ff8b287c1de31c64646b3c6b5dce"
}
