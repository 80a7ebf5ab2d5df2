import server/attachments
import ./samples
import ./upload { Upload }
import ./upload_routes { save }

fn upload_as(certificate: Str, file: Str, number: Str) -> Upload {
  Upload {
    ..samples.upload_by("mill"),
    certificate,
    number: Label(number),
    document: attachments.fake_file(file),
  }
}

// The certificate that a file belongs to if it's sent under this name, or none if it's refused.
fn certificate_of(state: State, number: Str, file: Str, issuer: Str = "CU") -> Text? {
  sha256 = attachments.fake_file(file).sha256
  certificate_for(state, Label(issuer), Label(number), sha256) catch e {
    expect e.code == "document_reused"
    return none
  }
}

test "a certificate that was saved under another id is found by any of its spellings" {
  var state = State {}
  save(edit state, "first", Upload { ..upload_as("old", "a file", "1"), issuer: "Tarım" })

  for issuer in ["Tarım", "TARIM", "tarim"] {
    expect certificate_of(state, "#1", "a new file", issuer) == "old"
  }

  expect certificate_of(state, "2", "a new file", "Tarım") == id_for("Tarım", "2")
}

test "a file that an earlier release saved as two is accepted as either, and no other" {
  (alias, kept) = each(("a", "b"), ("b", "a"))
  var state = State {}
  for id in ["a", "b", "c"] { save(edit state, id, upload_as(id, "file {id}", number: id)) }
  state.ledger.unite(alias, kept, [])
  save(edit state, "repeat", Upload { ..upload_as("b", "file a", number: "b"), is_repeat: true })
  for id in ["a", "b"] { expect certificate_of(state, id, "file a") == id }

  state.ledger.separate(alias, none, [])
  for id in ["a", "b"] { expect certificate_of(state, id, "file a") == id }
  for id in ["c", "new"] { expect certificate_of(state, id, "file a") is none }
  expect certificate_of(state, "a", "file b") is none

  state.ledger.unite("c", kept, [])
  expect certificate_of(state, "c", "file a") == kept
}

test "a file stays with its own one of a saved pair, whatever else it's been saved as" {
  (own, third) = (each("m", "n"), each("a", "z"))
  var state = State {}
  for id in ["m", "n"] {
    save(edit state, id, upload_as(id, "file {id}", number: "1"))
  }

  save(edit state, third, upload_as(third, "another file", number: "2"))
  for id in ["m", "n"] { state.ledger.unite(id, third, []) }
  save(edit state, "0", upload_as(third, "file {own}", number: "2"))

  expect certificate_of(state, "1", "file {own}") == own
  state.ledger.separate(own, none, [])
  expect certificate_of(state, "1", "file {own}") == own
}
