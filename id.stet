// Identities. A name is only unique within its scope, so an identity is the whole path of names.

// The names are kept, and not a hash of them, so two different paths can never collide.
pub type Id { pub readonly names: List<Text> }

Id is Equal

// The identity with these names, outermost scope first, as in `Id.of(["audio", "mute"])`.
pub fn Id.of(names: [Str]) -> Id {
  claim result.names.size == names.size
  claim every index, name in names { result.names[index] == name }

  Id { names: names.map(name => copy name) }
}

// The identity of the scope that holds everything else.
pub fn Id.root() -> Id { Id { names: [] } }

pub fn Id.child(self, name: Str) -> Id {
  claim result.names == @names + [name]

  var names = List<Text>()
  names.reserve(@names.size + 1)
  names.extend(@names)
  names.push(name)
  Id { names }
}

// This is for people to read. A name may hold a slash, so compare identities and not their texts.
Id is Shown {
  fn text(self) -> Text { @names.join("/") }
}
