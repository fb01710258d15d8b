// Why an escaped name matches only itself, and a pattern with no wildcard only one name.

part of patterns

spec fn escaped(name: [u8]) -> [u8] {
  claim is_exact(result)

  first = name.first() else return []
  (if first is '\\' | '*' | '?' { ['\\', first] } else { [first] }) + escaped(name[1..])
}

proof fn escaped_matches_itself(name: [u8], other: [u8]) {
  claim glob.matches_bytewise(escaped(name), other) == (other == name)

  if name.size > 0 and other.size > 0 { escaped_matches_itself(name[1..], other[1..]) }
}

spec fn unescaped(pattern: [u8]) -> [u8] {
  first = pattern.first() else return []
  at = if first == '\\' and pattern.size > 1 { 1 } else { 0 }
  [pattern[at]] + unescaped(pattern[at + 1..])
}

proof fn exact_matches_one(pattern: [u8], name: [u8]) {
  require is_exact(pattern)

  claim glob.matches_bytewise(pattern, name) == (name == unescaped(pattern))

  if pattern.size > 0 and name.size > 0 {
    at = if pattern[0] == '\\' and pattern.size > 1 { 1 } else { 0 }
    exact_matches_one(pattern[at + 1..], name[1..])
  }
}

proof fn replacing_escapes(name: [u8]) {
  claim name.replace(`\`, `\\`).replace("*", `\*`).replace("?", `\?`) == escaped(name)

  if name.size > 0 {
    replacing_escapes(name[1..])
    once = name[1..].replace(`\`, `\\`)
    twice = once.replace("*", `\*`)
    head_once = name[..1].replace(`\`, `\\`)
    head_twice = head_once.replace("*", `\*`)
    replace_joined(name[..1], name[1..], `\`, `\\`)
    replace_joined(head_once, once, "*", `\*`)
    replace_joined(head_twice, twice, "?", `\?`)
    prove name[..1] + name[1..] == name
  }
}

proof fn replace_joined(a: [u8], b: [u8], part: [u8], by: [u8]) {
  require part.size == 1

  claim (a + b).replace(part, by) == a.replace(part, by) + b.replace(part, by)

  // Replacing one byte treats each byte by itself, so it doesn't matter where a text is cut.
  replace_each(a, part, by)
  replace_each(b, part, by)  // The same goes for the second part, and then for the whole.
  replace_each(a + b, part, by)
}

proof fn replace_each(text: [u8], part: [u8], by: [u8]) {
  require part.size == 1
  decreases text.size

  claim text.replace(part, by) == text.flat_map(byte => if byte == part[0] { by } else { [byte] })

  if text.find_bytes(part) is some(at) {
    replace_each(text[at + 1..], part, by)
    prove text == text[..at] + [text[at]] + text[at + 1..]
    prove every byte in text[..at] { byte != part[0] }
    prove text[..at].flat_map(byte => if byte == part[0] { by } else { [byte] }) == text[..at]
  }
}
