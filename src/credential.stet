// A shared credential. The service numbers its versions, and never holds their secret values.

pub type Name = Text where 1 <= it.size <= 200
pub type Version = Int where 1 <= it

// `version` is the newest one.
pub data Credential { name: Name, version: Version = 1 }
