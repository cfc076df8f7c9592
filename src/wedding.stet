// One wedding's plan, and every way to change it. It knows nothing of HTTP or of the store.
import unicode
import server/store

pub type Name = Text
  where it.size <= 200 and not unicode.trim(it).is_empty(), "must be 1 to 200 bytes, and not blank"

pub type Wedding { pub readonly name: Name }

pub Wedding is store.Row

pub fn Wedding.new(take name: Name) -> Wedding { Wedding { name } }
