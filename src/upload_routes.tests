import ./samples

test "a certificate that was saved under another id is found by any of its spellings" {
  var state = State {}
  saved = Upload { ..samples.upload_by("mill"), certificate: "old", issuer: "Tarım", number: "1" }
  save(edit state, "first", saved)

  for issuer in ["Tarım", "TARIM", "tarim"] {
    expect certificate_named(state, Label(issuer), "#1", "a new file") == "old"
  }

  expect certificate_named(state, "Tarım", "2", "a new file") == certificate.id_for("Tarım", "2")
}
