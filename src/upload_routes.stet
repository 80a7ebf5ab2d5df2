// Uploading certificates, and looking through the uploads.
import error
import json { Json }
import time { Date }
import server/attachments
import server/http { Created, Reply, Request, SignedIn }
import server/rules
import server/verbs { Verbs }
import ./access
import ./certificate { Label, Terms, Weight }
import ./ids
import ./paging { Page, PageSize }
import ./recognition { certificate_for }
import ./state { database, State }
import ./upload { Party, Upload }

const max_document_bytes = 10_000_000

pub fn add_routes(edit router: http.Router<Text>) {
  router.read("GET /uploads", list)
  router.stream("GET /uploads/:id/document", download)
  router.with(http.Options { max_body: max_document_bytes, stream_body: true }, group => {
    group.write_stream("POST /uploads", create)
  })
}

// `stated` is what this upload says, and `in_force` is what counts for its certificate.
data UploadView is Json {
  id: Text,
  certificate: Text,
  factory: Text,
  issuer: Text,
  number: Text,
  stated: Terms,
  in_force: Terms,
  is_repeat: Bool,
  is_disputed: Bool,
  sha256: Text,
  uploaded_at: Moment,
}

fn view(state: State, id: Str, upload: Upload) -> UploadView {
  in_force = state.ledger.in_force(upload.certificate)
  UploadView {
    id,
    certificate: state.ledger.kept_id(upload.certificate),
    factory: upload.factory.name,
    issuer: upload.issuer,
    number: upload.number,
    stated: upload.terms,
    in_force,
    is_repeat: upload.is_repeat,
    is_disputed: upload.terms != in_force,
    sha256: upload.document.sha256,
    uploaded_at: upload.uploaded_at,
  }
}

// The body is the document, so these come in the query string.
data Statement is http.Query {
  issuer: Label,
  number: Label,
  kilograms: Weight,
  valid_from: Date,
  valid_until: Date,
}

fn Statement.terms(self) -> Terms {
  error.check(@valid_from <= @valid_until, "valid_until is before valid_from")
  Terms { kilograms: @kilograms, valid_from: @valid_from, valid_until: @valid_until }
}

fn create(caller: SignedIn<Text>, edit out: http.Stream, request: Request, stated: Statement) {
  terms = stated.terms()
  attachments.receive_only(
    [:pdf, :png, :jpeg],
    request,
    rules.caller(caller),
    database.upload_folder(),
    max_document_bytes,
    edit out,
    database,
    (state, _) => access.permit(state, caller, :upload).id,
    (state, tx, document, file_type) => {
      factory = tx.members.get(tx.user_id) else panic("an account is never deleted")
      certificate_id = certificate_for(state, stated.issuer, stated.number, document.sha256)
      upload = Upload {
        certificate: certificate_id,
        factory: Party { id: factory.id, name: factory.name },
        issuer: stated.issuer,
        number: stated.number,
        terms,
        is_repeat: state.ledger.certificates.has(certificate_id),
        document,
        media_type: file_type.media_type,
        uploaded_at: tx.now,
      }

      id = ids.random()
      save(edit state, id, upload)
      Created(view(state, id, upload)).respond()
    },
  )
}

pub fn save(edit state: State, id: Str, upload: Upload) {
  claim identical(state.uploads.row(id), some(upload))
  claim if (old state.ledger.certificates).row(upload.certificate) is not none {
    identical(state.ledger, old state.ledger)
  } else {
    state.ledger.certificates.row(upload.certificate)?.terms == upload.terms
  }

  claim if (old state).is_consistent() and (old state).has_right_certificate(upload) {
    state.is_consistent()
  }

  state.ledger.register(upload.certificate, upload.issuer, upload.number, upload.terms)
  state.uploads.insert(id, upload)
}

data Search is http.Query {
  certificate: Text?,
  disputed: Bool?,
  from: Text = "",
  limit: PageSize = 50,
}

fn Search.matches(self, upload: UploadView) -> Bool {
  (@certificate is none or @certificate == upload.certificate)
    and (@disputed is none or @disputed == upload.is_disputed)
}

fn list(caller: SignedIn<Text>, request: Request, asked: Search) -> Page<UploadView> {
  database.read(request, state => {
    viewer = access.permit(state, caller, :see_uploads)
    search = Search { ..asked, certificate: asked.certificate.map(id => state.ledger.kept_id(id)) }
    newest_first = state.uploads.all_by(it => it.reader).under(viewer.reader()).reversed()
    page = newest_first.page(search.from, search.limit, (id, upload) => {
      found = view(state, id, upload)
      if viewer.sees_upload(upload) and search.matches(found) { some(found) } else { none }
    })

    Page { items: page.items, next: page.next }
  })
}

fn download(caller: SignedIn<Text>, edit out: http.Stream, request: Request, id: Str) {
  upload = database.read(request, state => {
    error.found(access.find_upload(state, access.permit(state, caller, :see_uploads), id))
  })

  send_document(request, upload, edit out)
}

pub fn send_document(request: Request, upload: Upload, edit out: http.Stream) {
  folder = database.upload_folder()
  attachments.send(
    request,
    folder,
    upload.document,
    upload.media_type,
    upload.file_name(),
    edit out,
  )
}
