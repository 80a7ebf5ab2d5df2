// One factory's copy of a certificate: the document, and what the factory says is in it.
import server/attachments
import server/store
import ./certificate { Label, Terms }

// A factory or a buyer. `id` is their member id.
pub data Party { id: Text, name: Text }

pub data Upload {
  certificate: Text,
  factory: Party,
  issuer: Label,
  number: Label,
  terms: Terms,
  is_repeat: Bool,
  document: attachments.File,
  media_type: Text,
  uploaded_at: Moment,
}

pub data UploadIndexes { sha256: store.Index<Text> }

pub UploadIndexes is store.Indexes<Text, Upload> {
  fn add_keys(edit self, _id: Text, upload: Upload) { @sha256.add(upload.document.sha256) }
}

pub type Uploads = store.Table<Text, Upload, store.InMemory, UploadIndexes>
