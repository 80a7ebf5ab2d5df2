// Uploading certificates, and looking through the uploads.
import error
import json { Json }
import time { Date }
import server/attachments
import server/http { Created, Reply, Request, SignedIn }
import server/rules
import server/verbs { Verbs }
import ./access
import ./certificate { Label, Terms, Weight }
import ./ids
import ./paging { Page, PageSize }
import ./state { database, is_id_of, State }
import ./upload { Party, Upload }

const max_document_bytes = 10_000_000

pub fn add_routes(edit router: http.Router<Text>) {
  router.read("GET /uploads", list)
  router.stream("GET /uploads/:id/document", download)
  router.with(http.Options { max_body: max_document_bytes, stream_body: true }, group => {
    group.write_stream("POST /uploads", create)
  })
}

// `stated` is what this upload says, and `in_force` is what counts for its certificate.
data UploadView is Json {
  id: Text,
  certificate: Text,
  factory: Text,
  issuer: Text,
  number: Text,
  stated: Terms,
  in_force: Terms,
  is_repeat: Bool,
  is_disputed: Bool,
  sha256: Text,
  uploaded_at: Moment,
}

fn view(state: State, id: Str, upload: Upload) -> UploadView {
  in_force = state.ledger.in_force(upload.certificate)
  UploadView {
    id,
    certificate: state.ledger.kept_id(upload.certificate),
    factory: upload.factory.name,
    issuer: upload.issuer,
    number: upload.number,
    stated: upload.terms,
    in_force,
    is_repeat: upload.is_repeat,
    is_disputed: upload.terms != in_force,
    sha256: upload.document.sha256,
    uploaded_at: upload.uploaded_at,
  }
}

// The body is the document, so these come in the query string.
data Statement is http.Query {
  issuer: Label,
  number: Label,
  kilograms: Weight,
  valid_from: Date,
  valid_until: Date,
}

fn Statement.terms(self) -> Terms {
  error.check(@valid_from <= @valid_until, "valid_until is before valid_from")
  Terms { kilograms: @kilograms, valid_from: @valid_from, valid_until: @valid_until }
}

fn create(caller: SignedIn<Text>, edit out: http.Stream, request: Request, stated: Statement) {
  terms = stated.terms()
  attachments.receive_only(
    [:pdf, :png, :jpeg],
    request,
    rules.caller(caller),
    database.upload_folder(),
    max_document_bytes,
    edit out,
    database,
    (state, _) => access.permit(state, caller, :upload).id,
    (state, tx, document, file_type) => {
      factory = tx.members.get(tx.user_id) else panic("an account is never deleted")
      named = certificate_named(state, stated.issuer, stated.number, document.sha256)
      certificate_id = certificate_for(state, document.sha256, named)
      upload = Upload {
        certificate: certificate_id,
        factory: Party { id: factory.id, name: factory.name },
        issuer: stated.issuer,
        number: stated.number,
        terms,
        is_repeat: state.ledger.certificates.has(certificate_id),
        document,
        media_type: file_type.media_type,
        uploaded_at: tx.now,
      }

      id = ids.random()
      save(edit state, id, upload)
      Created(view(state, id, upload)).respond()
    },
  )
}

// The id of the certificate that has this issuer and number, or that a new one would get. The two
// differ only for a certificate that was saved when `id_for` read its labels another way. If
// several were, a saved file stays with its own or one that's united with it, and a new file joins
// an alias if it can.
fn certificate_named(state: State, issuer: Label, number: Label, sha256: Str) -> Text {
  claim if state.is_consistent() { is_id_of(result, issuer, number) }

  id = certificate.id_for(issuer, number)
  named = state.uploads.all_with_key(it => it.labels, id).values().map(first => first.certificate)
  prove if state.is_consistent() {
    every one in named { is_id_of(one, issuer, number) }
  }

  if is_saved(state, sha256) {
    if named.first_where(one => is_saved_as(state, sha256, one)) is some(own) { return own }
    if named.first_where(one => saved_in_union(state, sha256, one) is not none) is some(united) {
      return united
    }
  }

  named.first_where(one => state.ledger.aliases.has(one)) else named.first() else id
}

// The certificate that an upload belongs to, given the one that it names. A saved file stays with
// its own. Otherwise one file could be given many numbers, and its weight would count for each.
fn certificate_for(state: State, sha256: Str, named: Str) -> Text {
  claim if state.ledger.is_sound() {
    fails == (state.has_file(sha256) and not state.has_file_in_union(sha256, named))
  }

  claim if succeeds {
    if state.has_file(sha256) { state.has_file_as(sha256, result) } else { result == named }
  }

  claim if succeeds and state.ledger.is_sound() {
    state.ledger.stands_for(result) == state.ledger.stands_for(named)
  }

  if not is_saved(state, sha256) { return named }
  saved_in_union(state, sha256, named) else fail error.conflict(
    "this file was uploaded under another issuer or number",
    code: "document_reused",
  )
}

pub fn save(edit state: State, id: Str, upload: Upload) {
  claim identical(state.uploads.row(id), some(upload))
  claim if (old state.ledger.certificates).row(upload.certificate) is not none {
    identical(state.ledger, old state.ledger)
  } else {
    state.ledger.certificates.row(upload.certificate)?.terms == upload.terms
  }

  claim if (old state).is_consistent() and (old state).has_right_certificate(upload) {
    state.is_consistent()
  }

  state.ledger.register(upload.certificate, upload.issuer, upload.number, upload.terms)
  state.uploads.insert(id, upload)
}

fn is_saved(state: State, sha256: Str) -> Bool {
  claim result == state.has_file(sha256)

  state.uploads.count_by(it => it.sha256, sha256) > 0
}

fn is_saved_as(state: State, sha256: Str, certificate_id: Str) -> Bool {
  claim result == state.has_file_as(sha256, certificate_id)

  state.uploads.count_by(it => it.saved_as, (sha256, certificate_id)) > 0
}

// Which certificate of this one's union the file is saved as. An earlier release may have saved it
// as several, so no one upload can stand for its others.
fn saved_in_union(state: State, sha256: Str, certificate_id: Str) -> Text? {
  claim if result is some(own) { state.has_file_as(sha256, own) }
  claim if state.ledger.is_sound() {
    if result is some(own) {
      state.ledger.stands_for(own) == state.ledger.stands_for(certificate_id)
    } else {
      not state.has_file_in_union(sha256, certificate_id)
    }
  }

  if is_saved_as(state, sha256, certificate_id) { return certificate_id }
  kept = state.ledger.kept_id(certificate_id)
  if is_saved_as(state, sha256, kept) { return kept }
  state.ledger.aliases_of(kept).first_where(alias => is_saved_as(state, sha256, alias))
}

data Search is http.Query {
  certificate: Text?,
  disputed: Bool?,
  from: Text = "",
  limit: PageSize = 50,
}

fn Search.matches(self, upload: UploadView) -> Bool {
  (@certificate is none or @certificate == upload.certificate)
    and (@disputed is none or @disputed == upload.is_disputed)
}

fn list(caller: SignedIn<Text>, request: Request, asked: Search) -> Page<UploadView> {
  database.read(request, state => {
    viewer = access.permit(state, caller, :see_uploads)
    search = Search { ..asked, certificate: asked.certificate.map(id => state.ledger.kept_id(id)) }
    newest_first = state.uploads.all_by(it => it.reader).under(viewer.reader()).reversed()
    page = newest_first.page(search.from, search.limit, (id, upload) => {
      found = view(state, id, upload)
      if viewer.sees_upload(upload) and search.matches(found) { some(found) } else { none }
    })

    Page { items: page.items, next: page.next }
  })
}

fn download(caller: SignedIn<Text>, edit out: http.Stream, request: Request, id: Str) {
  upload = database.read(request, state => {
    error.found(access.find_upload(state, access.permit(state, caller, :see_uploads), id))
  })

  send_document(request, upload, edit out)
}

pub fn send_document(request: Request, upload: Upload, edit out: http.Stream) {
  folder = database.upload_folder()
  attachments.send(
    request,
    folder,
    upload.document,
    upload.media_type,
    upload.file_name(),
    edit out,
  )
}
