import json { Json }

pub type PageSize = Int where 1 <= it <= 200

// `next` is the `from` that asks for the following page, or null on the last one.
pub data Page<Item> { items: List<Item>, next: Text? }
pub Page<Item: Json> is Json { writes_null = true }
