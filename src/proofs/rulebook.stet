// Why each name means the right file's rule, once all the files' definitions are in one book.
part of rulebook

// Whether the book has only these files' definitions, and one for each of the standards' names.
spec fn has_just(book: Rulebook, own: [Definition], library: Library) -> Bool {
  (every one: Definition {
    if book.has(one) {
      (any other in own { identical(other, one) })
        or any other in library.definitions { identical(other, one) }
    }
  })
    and every one in library.definitions {
      any kept: Definition { book.has(kept) and is_written(kept, one.file, one.name.text) }
    }
}

proof fn one_rule_for_each_name(book: Rulebook) {
  claim every file: FileId, name: Text {
    if book.id_of(file, name) is some(id) {
      every one in book.rules[id].definitions { book.has(one) and book.is_named(one, file, name) }
    }
  }
}

proof fn standards_are_apart(book: Rulebook, own: [Definition], library: Library) {
  require abnf.are_in(own, draft_file), book.scopes.suit(own, library), has_just(book, own, library)
  claim book.keeps_standards_apart(library)

  one_rule_for_each_name(book)
}

proof fn names_are_inherited(book: Rulebook, own: [Definition], library: Library) {
  require abnf.are_in(own, draft_file), book.scopes.suit(own, library), has_just(book, own, library)
  claim book.inherits_rightly(own, library)

  one_rule_for_each_name(book)
}
