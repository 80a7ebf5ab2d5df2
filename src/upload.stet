// One factory's copy of a certificate: the document, and what the factory says is in it.
import server/attachments
import server/store
import ./certificate { Label, Terms, id_for }

// A factory or a buyer. `id` is their member id.
pub data Party { id: Text, name: Text }

// An index named `reader` lists a row under each member who may see it, and under this for all
// auditors. No member has this id.
pub const auditors: Text = ""

// `certificate` is the one that it belongs to, which may be an alias. That's the one that its file
// was already saved as, or for a new file, the one that its issuer and number name.
pub data Upload {
  certificate: Text,
  factory: Party,
  issuer: Label,
  number: Label,
  terms: Terms,
  is_repeat: Bool,
  document: attachments.File,
  media_type: Text,
  uploaded_at: Moment,
}

// The store builds these at each start, so `labels` follows today's `id_for` even for old rows.
// It leaves out repeats, so that a new upload never changes what it finds first.
pub data UploadIndexes {
  labels: store.Index<Text>,
  sha256: store.Index<Text>,
  saved_as: store.Index<(Text, Text)>,  // the file's SHA-256, and the certificate
  reader: store.Index<(Text, Moment)>,
}

pub UploadIndexes is store.Indexes<Text, Upload> {
  fn add_keys(edit self, _id: Text, upload: Upload) {
    claim every key: Text {
      @labels.has(key)
        == ((old @labels).has(key)
          or (not upload.is_repeat and key == id_for(upload.issuer, upload.number)))
    }

    claim every key: Text {
      @sha256.has(key) == ((old @sha256).has(key) or key == upload.document.sha256)
    }

    claim every key: (Text, Text) {
      @saved_as.has(key)
        == ((old @saved_as).has(key) or key == (upload.document.sha256, upload.certificate))
    }

    if not upload.is_repeat { @labels.add(id_for(upload.issuer, upload.number)) }
    @sha256.add(upload.document.sha256)
    @saved_as.add((upload.document.sha256, upload.certificate))
    for reader in [upload.factory.id, auditors] { @reader.add((reader, upload.uploaded_at)) }
  }
}

pub type Uploads = store.Table<Text, Upload, store.InMemory, UploadIndexes>

// The name to download it as. It has nothing that the factory typed.
pub fn Upload.file_name(self) -> Text {
  (_, extension) = @media_type.cut('/')
  "{@certificate}.{extension else panic("a media type has a slash")}"
}
