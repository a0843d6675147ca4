// When two names that people type are the same. Sires, the named bull and tags all go by this.
import unicode

pub fn key(name: Str) -> Text { unicode.name_key(name) }
