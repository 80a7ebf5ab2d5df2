// A certificate that an auditor has united into another. Its row stays, and uploads and citations
// go on naming it, so that a union rewrites no evidence. Nothing corrects its own terms meanwhile,
// so they're in force again as they were if it's separated without new ones.
import server/store

// `kept` is never an alias itself.
pub data Alias { kept: Text }

pub data AliasIndexes { kept: store.Index<Text> }

pub AliasIndexes is store.Indexes<Text, Alias> {
  fn add_keys(edit self, _certificate_id: Text, alias: Alias) { @kept.add(alias.kept) }
}

pub type Aliases = store.Table<Text, Alias, store.InMemory, AliasIndexes>
