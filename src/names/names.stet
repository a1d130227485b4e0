// The names that are in use, by what they mean. A new book has one name for each meaning, and an
// older one may have several.
pub type Names { by_meaning: Map<Text, List<Text>> = Map() }

pub fn Names.new() -> Names { Names {} }

pub fn Names.add(edit self, meaning: Str, name: Str) {
  @by_meaning.get_or_insert(meaning, []).push_unique(name)
}

pub fn Names.of(self, meaning: Str) -> [Text] {
  from self

  @by_meaning.get(meaning) else return []
}

// Returns the name to use. It's only new if no other has its meaning, and then it's the `usual`
// one. If there are several, each keeps its own tales.
pub fn Names.settle(edit self, meaning: Str, name: Str, usual: Str) -> Text {
  names = @by_meaning.get_or_insert(meaning, [usual])
  if names.has(name) { return name }
  if names.has(usual) { usual } else { names.min() else panic("a meaning has a name") }
}
