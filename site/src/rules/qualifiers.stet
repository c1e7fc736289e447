// A qualifier goes before a name, and says how sure of it someone was.
import unicode

pub table Qualifier | typed: Str | written: Str {
  doubtful          | "?"        | "?"
  aff               | "AFF"      | "aff. "
  cf                | "CF"       | "cf. "
  indet             | "INDET"    | "indet. "
  nr                | "NR"       | "nr. "
  undet             | "UNDET"    | "undet. "
}

// Returns the qualifier that a name begins with, and what follows that.
pub fn cut_qualifier(name: Str) -> (Qualifier, Str)? {
  if name.strip_prefix("?") is some(rest) { return (:doubtful, unicode.trim(rest)) }
  (word, rest) = unicode.split_prefix_where(name, it => it != '.' and not it.is_space())
  in_capitals = unicode.upper(unicode.lower_simple(word))
  qualifier = try Qualifier.all.first_where(it => it.typed == in_capitals)
  (qualifier, unicode.trim(rest.strip_prefix(".") else rest))
}
