import ./samples

test "a certificate that was saved under another id is found by any of its spellings" {
  var state = State {}
  saved = Upload { ..samples.upload_by("mill"), certificate: "old", issuer: "Tarım", number: "1" }
  save(edit state, "first", saved)

  for issuer in ["Tarım", "TARIM", "tarim"] {
    expect certificate_named(state, Label(issuer), "#1", "a new file") == "old"
  }

  expect certificate_named(state, "Tarım", "2", "a new file") == certificate.id_for("Tarım", "2")
}

fn upload_as(certificate: Str, file: Str, number: Label = "1") -> Upload {
  Upload { ..samples.upload_by("mill"), certificate, number, document: attachments.fake_file(file) }
}

fn is_accepted(edit state: State, certificate: Str, file: Str) -> Bool {
  save(edit state, "{state.uploads.size()}", upload_as(certificate, file)) catch e {
    expect e.code == "document_reused"
    return false
  }

  true
}

test "a file that went in under two names is accepted as either once they're apart, and no other" {
  (alias, kept) = each(("a", "b"), ("b", "a"))
  var state = State {}
  for id in ["a", "b", "c"] { expect is_accepted(edit state, id, "file {id}") }
  state.ledger.unite(alias, kept, [])
  expect is_accepted(edit state, "b", "file a")

  state.ledger.separate(alias, [])
  expect is_accepted(edit state, "a", "file a") and is_accepted(edit state, "b", "file a")
  expect not is_accepted(edit state, "c", "file a") and not is_accepted(edit state, "new", "file a")
  expect not is_accepted(edit state, "a", "file b")

  state.ledger.unite("c", each("a", "b"), [])
  expect is_accepted(edit state, "c", "file a")
}

test "a file stays with its own one of a saved pair, whatever else it's been saved as" {
  (own, third) = (each("m", "n"), each("a", "z"))
  var state = State {}
  for id in ["m", "n"] { save(edit state, id, upload_as(id, "file {id}")) }
  save(edit state, third, upload_as(third, "another file", number: "2"))
  for id in ["m", "n"] { state.ledger.unite(id, third, []) }
  save(edit state, "0", upload_as(third, "file {own}", number: "2"))

  sha256 = attachments.fake_file("file {own}").sha256
  expect certificate_named(state, "CU", "1", sha256) == own
  state.ledger.separate(own, [])
  expect certificate_named(state, "CU", "1", sha256) == own
}
