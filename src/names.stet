// What the school calls its terms, periods and events. Names are compared exactly as written.

pub type Name = Text where not it.is_blank() and it.size <= 200, "must have 1 to 200 bytes of text"

pub fn has_repeats(names: [Name]) -> Bool { Set.of(names).size < names.size }
