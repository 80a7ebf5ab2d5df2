// One factory's copy of a certificate: the document, and what the factory says is in it.
import server/attachments
import server/store
import ./certificate { Label, Terms }

// A factory or a buyer. `id` is their member id.
pub data Party { id: Text, name: Text }

// An index named `reader` lists a row under each member who may see it, and under this for all
// auditors. No member has this id.
pub const auditors: Text = ""

pub data Upload {
  certificate: Text,
  factory: Party,
  issuer: Label,
  number: Label,
  terms: Terms,
  is_repeat: Bool,
  document: attachments.File,
  media_type: Text,
  uploaded_at: Moment,
}

pub data UploadIndexes { sha256: store.Index<Text>, reader: store.Index<(Text, Moment)> }

pub UploadIndexes is store.Indexes<Text, Upload> {
  fn add_keys(edit self, _id: Text, upload: Upload) {
    claim every key: Text {
      @sha256.has(key) == ((old @sha256).has(key) or key == upload.document.sha256)
    }

    @sha256.add(upload.document.sha256)
    for reader in [upload.factory.id, auditors] { @reader.add((reader, upload.uploaded_at)) }
  }
}

pub type Uploads = store.Table<Text, Upload, store.InMemory, UploadIndexes>

// The name to download it as. It has nothing that the factory typed.
pub fn Upload.file_name(self) -> Text {
  (_, extension) = @media_type.cut('/')
  "{@certificate}.{extension else panic("a media type has a slash")}"
}
