// What makes a certificate count once, however often it's uploaded. None of this runs.
// `State.rules` has it proved of every route.
part of state

// Each link from a file or a label to the ledger's row for it is right.
pub spec fn State.is_consistent(self) -> Bool {
  @ids_come_from_labels()
    and @uploads_match_certificates()
    and @files_are_whole()
    and @citations_match_uploads()
}

pub proof fn a_new_state_is_consistent() { claim State {}.is_consistent() }

// Orders that cite the same file compete for one weight, whatever has been united or separated.
pub proof fn one_file_is_one_weight(state: State, one: Citation, other: Citation) {
  require state.is_consistent(), state.has_citation(one), state.has_citation(other)

  claim state.uploads.row(one.upload) is some(first)
    and state.uploads.row(other.upload) is some(second)
    and if first.document.sha256 == second.document.sha256 { one.certificate == other.certificate }
}

// So do those that cite the same issuer and number, however they're spelled, unless a file of
// theirs also went in under another certificate's name.
pub proof fn one_name_is_one_weight(state: State, one: Citation, other: Citation) {
  require state.is_consistent(), state.has_citation(one), state.has_citation(other)

  claim state.uploads.row(one.upload) is some(first)
    and state.uploads.row(other.upload) is some(second)
    and if id_for(first.issuer, first.number) == id_for(second.issuer, second.number)
        and state.has_one_name(first)
        and state.has_one_name(second) {
          one.certificate == other.certificate
        }
}

// Whether every upload of this one's file has its issuer and number, in any spelling.
spec fn State.has_one_name(self, upload: Upload) -> Bool {
  every id: Text {
    if @uploads.row(id) is some(other) and other.document.sha256 == upload.document.sha256 {
      id_for(other.issuer, other.number) == id_for(upload.issuer, upload.number)
    }
  }
}

spec fn State.has_citation(self, cited: Citation) -> Bool {
  any id: Text {
    @ledger.all_orders().row(id) is some(order) and order.citations.has(cited)
  }
}

// No upload was changed or removed, and no certificate was removed or relabeled.
spec fn State.keeps_evidence(self, before: State) -> Bool {
  (every id: Text {
    if before.uploads.row(id) is not none { identical(@uploads.row(id), before.uploads.row(id)) }
  })
    and (every id: Text {
      if before.ledger.certificates.row(id) is some(was) {
        @ledger.certificates.row(id) is some(now)
          and now.issuer == was.issuer
          and now.number == was.number
      }
    })
}

pub spec fn State.has_file(self, sha256: Text) -> Bool {
  any id: Text { @uploads.row(id)?.document.sha256 == sha256 }
}

pub spec fn State.has_file_as(self, sha256: Text, certificate_id: Text) -> Bool {
  any id: Text {
    @uploads.row(id) is some(saved)
      and saved.document.sha256 == sha256
      and saved.certificate == certificate_id
  }
}

// Whether the file is saved as this certificate, or one that's united with it.
pub spec fn State.has_file_in_union(self, sha256: Text, certificate_id: Text) -> Bool {
  any id: Text {
    @uploads.row(id) is some(saved)
      and saved.document.sha256 == sha256
      and @ledger.stands_for(saved.certificate) == @ledger.stands_for(certificate_id)
  }
}

// A saved file is a repeat of its own certificate, and a new one goes by its issuer and number.
pub spec fn State.has_right_certificate(self, upload: Upload) -> Bool {
  if @has_file(upload.document.sha256) {
    upload.is_repeat and @has_file_as(upload.document.sha256, upload.certificate)
  } else {
    is_id_of(upload.certificate, upload.issuer, upload.number)
  }
}

// All of a file's uploads belong to the very same certificate, so no separation can part them.
spec fn State.files_are_whole(self) -> Bool {
  every one: Text, other: Text {
    if @uploads.row(one) is some(first)
        and @uploads.row(other) is some(second)
        and first.document.sha256 == second.document.sha256 {
      first.certificate == second.certificate
    }
  }
}

// No upload has given a saved file another certificate. This holds even of a file that an earlier
// release saved as two.
spec fn State.reuses_no_file(self, before: State) -> Bool {
  every id: Text {
    if @uploads.row(id) is some(upload) and before.has_file(upload.document.sha256) {
      before.has_file_as(upload.document.sha256, upload.certificate)
    }
  }
}

// A new upload counts for the same weight as the certificate that its issuer and number name.
spec fn State.new_uploads_count_as_named(self, before: State) -> Bool {
  every id: Text {
    if @uploads.row(id) is some(upload) and before.uploads.row(id) is none {
      any named: Text {
        is_id_of(named, upload.issuer, upload.number)
          and @ledger.stands_for(named) == @ledger.stands_for(upload.certificate)
      }
    }
  }
}

// A call of `id_for` that never returned would have saved nothing, so the `if` leaves out no row.
pub spec fn is_id_of(id: Text, issuer: Label, number: Label) -> Bool {
  if id_for(issuer, number) returns expected { id == expected }
}

spec fn State.ids_come_from_labels(self) -> Bool {
  every id: Text {
    if @ledger.certificates.row(id) is some(found) { is_id_of(id, found.issuer, found.number) }
  }
}

// Only a repeat may have its certificate from another upload of its file.
spec fn State.uploads_match_certificates(self) -> Bool {
  every id: Text {
    if @uploads.row(id) is some(upload) {
      @ledger.certificates.row(upload.certificate) is not none
        and (upload.is_repeat or is_id_of(upload.certificate, upload.issuer, upload.number))
        and any first: Text {
          @uploads.row(first) is some(named)
            and named.document.sha256 == upload.document.sha256
            and is_id_of(upload.certificate, named.issuer, named.number)
        }
    }
  }
}

spec fn State.citations_match_uploads(self) -> Bool {
  every id: Text {
    if @ledger.all_orders().row(id) is some(order) {
      every cited in order.citations {
        @uploads.row(cited.upload)?.certificate == cited.certificate
      }
    }
  }
}
