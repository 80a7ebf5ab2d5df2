import ./samples

test "a certificate that was saved under another id is found by any of its spellings" {
  var state = State {}
  saved = Upload { ..samples.upload_by("mill"), certificate: "old", issuer: "Tarım", number: "1" }
  save(edit state, "first", saved)

  for issuer in ["Tarım", "TARIM", "tarim"] {
    expect certificate_named(state, Label(issuer), "#1", "a new file") == "old"
  }

  expect certificate_named(state, "Tarım", "2", "a new file") == certificate.id_for("Tarım", "2")
}

fn upload_as(certificate: Str, file: Str, number: Label = "1") -> Upload {
  Upload { ..samples.upload_by("mill"), certificate, number, document: attachments.fake_file(file) }
}

// The certificate that a file belongs to if it's sent under this name, or none if it's refused.
fn certificate_of(state: State, named: Str, file: Str) -> Text? {
  certificate_for(state, attachments.fake_file(file).sha256, named) catch e {
    expect e.code == "document_reused"
    return none
  }
}

test "a file that an earlier release saved as two is accepted as either, and no other" {
  (alias, kept) = each(("a", "b"), ("b", "a"))
  var state = State {}
  for id in ["a", "b", "c"] { save(edit state, id, upload_as(id, "file {id}")) }
  state.ledger.unite(alias, kept, [])
  save(edit state, "repeat", upload_as("b", "file a"))
  for id in ["a", "b"] { expect certificate_of(state, id, "file a") == id }

  state.ledger.separate(alias, [])
  for id in ["a", "b"] { expect certificate_of(state, id, "file a") == id }
  for id in ["c", "new"] { expect certificate_of(state, id, "file a") is none }
  expect certificate_of(state, "a", "file b") is none

  state.ledger.unite("c", kept, [])
  expect certificate_of(state, "c", "file a") == kept
}

test "a file stays with its own one of a saved pair, whatever else it's been saved as" {
  (own, third) = (each("m", "n"), each("a", "z"))
  var state = State {}
  for id in ["m", "n"] { save(edit state, id, upload_as(id, "file {id}")) }
  save(edit state, third, upload_as(third, "another file", number: "2"))
  for id in ["m", "n"] { state.ledger.unite(id, third, []) }
  save(edit state, "0", upload_as(third, "file {own}", number: "2"))

  sha256 = attachments.fake_file("file {own}").sha256
  expect certificate_named(state, "CU", "1", sha256) == own
  state.ledger.separate(own, [])
  expect certificate_named(state, "CU", "1", sha256) == own
}
