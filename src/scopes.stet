// Says which file's rule a name or a label refers to.
import ./abnf { Definition }
import ./faults { FileId, draft_file }
import ./standards { Library }

// What tells one rule from another. The name is in lower case, like the keys below.
pub data Key { file: FileId, name: Text }

pub data Scopes {
  // The standard that each label stands for.
  labels: Map<Text, FileId> = Map(),
  // The names that the draft takes from its base, each with that file.
  inherited: Map<Text, FileId> = Map(),
}

// Each file's names are its own, apart from those that the draft takes from its base.
pub spec fn Scopes.home(self, file: FileId, name: Str) -> FileId {
  if file == draft_file and @inherited.get(name.lower_ascii()) is some(base) { base } else { file }
}

pub fn Scopes.key(self, file: FileId, name: Str) -> Key {
  claim result.file == @home(file, name) and result.name == name.lower_ascii()

  folded = abnf.key(name)
  Key {
    file: if file == draft_file { @inherited.get(folded) else file } else { file },
    name: folded,
  }
}

// Whether the draft takes each of its base's names that it doesn't define with "=", and no others.
pub spec fn Scopes.suit(self, own: [Definition], library: Library) -> Bool {
  every name: Text, file: FileId {
    (@inherited.get(name) == file)
      == (library.base == file
        and (any one in library.definitions {
          one.file == file and one.name.text.lower_ascii() == name
        })
        and every one in own { one.is_addition or one.name.text.lower_ascii() != name })
  }
}

pub fn of(own: [Definition], library: Library) -> Scopes {
  claim result.suit(own, library)
  claim identical(result.labels, library.labels)

  var scopes = Scopes { labels: library.labels }
  base = library.base else return scopes
  for one in library.definitions {
    if one.file == base { scopes.inherited[abnf.key(one.name.text)] = base }
  }

  for one in own {
    if not one.is_addition { _ = scopes.inherited.swap_remove(abnf.key(one.name.text)) }
  }

  scopes
}
