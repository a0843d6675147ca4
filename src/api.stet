// The types that several routes' requests and replies share.
import json { Json }
import sql { Row }
import unicode

pub type Name = Text
  where 1 <= it.char_count() <= 100 and unicode.trim(it) == it,
    "must have 1 to 100 characters, and no space at either end"

// It's the database that refuses a NUL in a name that's saved, and this one is never sent there.
pub type NameToFind = Name where not it.contains("\u{0}"), "can't have a NUL character"

pub data Added is Json, Row { id: Int }
