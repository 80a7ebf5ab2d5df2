// Decides which certificate an upload belongs to.
import error
import ./certificate { Label, id_for }
import ./state { State, is_id_of }

// A new file belongs to the certificate that its issuer and number name. A saved file stays with
// its own, which has to be that one or united with it. Otherwise one file could be given many
// numbers, and its weight would count for each.
pub fn certificate_for(state: State, issuer: Label, number: Label, sha256: Str) -> Text {
  claim if state.ledger.is_sound() {
    fails
      == (state.has_file(sha256) and every one in certificates_named(state, issuer, number) {
        not state.has_file_in_union(sha256, one)
      })
  }

  claim if succeeds {
    if state.has_file(sha256) {
      state.has_file_as(sha256, result)
    } else {
      certificates_named(state, issuer, number).has(result)
    }
  }

  claim if succeeds and state.ledger.is_sound() {
    any one in certificates_named(state, issuer, number) {
      state.ledger.stands_for(result) == state.ledger.stands_for(one)
    }
  }

  named = certificates_named(state, issuer, number)  // There's just one, except in old data.
  if not is_saved(state, sha256) { return choose_for_new_file(state, named) }
  choose_for_saved_file(state, sha256, named) else fail error.conflict(
    "this file was uploaded under another issuer or number",
    code: "document_reused",
  )
}

fn is_saved(state: State, sha256: Str) -> Bool {
  claim result == state.has_file(sha256)

  state.uploads.count_by(it => it.sha256, sha256) > 0
}

fn is_saved_as(state: State, sha256: Str, certificate_id: Str) -> Bool {
  claim result == state.has_file_as(sha256, certificate_id)

  state.uploads.count_by(it => it.saved_as, (sha256, certificate_id)) > 0
}

// The certificate of this one's union that the file is saved as, if any.
fn saved_in_union(state: State, sha256: Str, certificate_id: Str) -> Text? {
  claim if result is some(own) { state.has_file_as(sha256, own) }
  claim if state.ledger.is_sound() {
    if result is some(own) {
      state.ledger.stands_for(own) == state.ledger.stands_for(certificate_id)
    } else {
      not state.has_file_in_union(sha256, certificate_id)
    }
  }

  kept = state.ledger.kept_id(certificate_id)
  if is_saved_as(state, sha256, kept) { return kept }
  state.ledger.aliases_of(kept).first_where(alias => is_saved_as(state, sha256, alias))
}

// The rest allows for data that earlier releases saved. In today's data, a name and a file each
// have one certificate, so there's nothing to choose between.

// Earlier releases told more spellings apart, such as "TC-7" and "TC-007". So a saved certificate's
// id may not be the one that `id_for` gives today, and one name may have several. They're found by
// their first uploads. A name that has none gets today's id.
fn certificates_named(state: State, issuer: Label, number: Label) -> List<Text> {
  claim not result.is_empty()
  claim if state.is_consistent() {
    every one in result { is_id_of(one, issuer, number) }
  }

  id = id_for(issuer, number)
  saved = state.uploads.all_with_key(it => it.labels, id).values().map(first => first.certificate)
  if saved.is_empty() { [id] } else { saved }
}

// If a name has several certificates, every new file joins the same one. That's an alias if any is,
// since any spelling of an alias has to be a repeat of the certificate that was kept.
fn choose_for_new_file(state: State, named: [Text]) -> Text {
  claim named.has(result)

  named.first_where(one => state.ledger.aliases.has(one)) else named[0]
}

// Earlier releases could also save one file as several certificates, if it was sent under each name
// of a union. A repeat stays with the one that it names, as those uploads did. Only if the file is
// saved as none of those does it go to one that's united with them, which is the kept one if it can
// be, and otherwise the alias with the lowest id.
fn choose_for_saved_file(state: State, sha256: Str, named: [Text]) -> Text? {
  claim if result is some(own) { state.has_file_as(sha256, own) }
  claim if state.ledger.is_sound() {
    if result is some(own) {
      any one in named { state.ledger.stands_for(own) == state.ledger.stands_for(one) }
    } else {
      every one in named { not state.has_file_in_union(sha256, one) }
    }
  }

  if named.first_where(one => is_saved_as(state, sha256, one)) is some(own) { return own }
  for one in named {
    if saved_in_union(state, sha256, one) is some(own) { return own }
  }

  none
}
