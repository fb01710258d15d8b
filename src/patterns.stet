// Makes patterns, and compares them with names and with each other.

part proofs/patterns

import glob
import ./meaning { is_exact, matches }

type Piece = any_text | any_character | character(Char)

// Returns the pattern that matches only this name, even if it's `operator*` or `empty?`.
pub fn exact(name: Str) -> Text {
  claim every other: Text { matches(result, other) == (other == name) }

  proof replacing_escapes(name)
  prove every other: Text {
    glob.matches_bytewise(escaped(name), other) == (other == name)
  } by {
    escaped_matches_itself(name, other)
  }

  name.replace(`\`, `\\`).replace("*", `\*`).replace("?", `\?`)
}

// Tries one pattern on one name. To try many patterns on each of many names, use a PatternIndex.
pub fn is_match(pattern: Str, name: Str) -> Bool {
  claim result == matches(pattern, name)

  // glob's proofs don't cover even an escaped `?`, on a name that isn't ASCII.
  if not name.is_ascii() and pattern.has('?') and only_match(pattern) is some(only) {
    return only == name
  }

  glob.matches_wildcard(pattern, name)
}

// Returns the one name that a pattern matches, or none if it has a wildcard.
pub fn only_match(pattern: Str) -> Text? {
  claim (result is not none) == is_exact(pattern)
  claim if result is some(only) {
    every name: Text { matches(pattern, name) == (name == only) }
  }

  var only = List<u8>(), at = 0
  while at < pattern.size {
    invariant is_exact(pattern.bytes[at..]) == is_exact(pattern)
    invariant only + unescaped(pattern.bytes[at..]) == unescaped(pattern)

    if pattern[at] is '*' | '?' { return none }

    // A backslash at the very end has nothing to escape, and matches itself.
    if pattern[at] == '\\' and at + 1 < pattern.size { at += 1 }
    only.push(pattern[at])
    at += 1
  }

  prove every name: Text {
    glob.matches_bytewise(pattern, name) == (name.bytes == unescaped(pattern))
  } by {
    exact_matches_one(pattern, name)
  }

  only.into_text() else panic("only whole backslashes were left out")
}

// Whether some name matches both patterns.
pub fn overlap(first: Str, second: Str) -> Bool {
  if only_match(first) is some(name) { return is_match(second, name) }

  (a, b) = (pieces_of(first), pieces_of(second))
  lines_up(a.size, b.size, (i, j) => {
    if a.get(i) is some(:any_text) or b.get(j) is some(:any_text) {
      return [(i + 1, j), (i, j + 1)]
    }

    (some(x), some(y)) = (a.get(i), b.get(j)) else return []
    if x == y or x is :any_character or y is :any_character { [(i + 1, j + 1)] } else { [] }
  })
}

// Whether each piece of `narrow` is taken by a piece of `wide` that matches all that it does. Then
// `wide` matches every name that `narrow` matches.
pub fn includes(wide: Str, narrow: Str) -> Bool {
  (a, b) = (pieces_of(wide), pieces_of(narrow))
  lines_up(a.size, b.size, (i, j) => match (a.get(i), b.get(j)) {
    (some(:any_text), _) => [(i + 1, j), (i, j + 1)]
    // A `*` may match nothing, so a `?` can only pass it on to a `*` that follows.
    (some(:any_character), some(:any_text)) if leads_to_star(a[i..]) => [(i, j + 1)]
    (some(:any_character), some(:any_character | :character(_))) => [(i + 1, j + 1)]
    (some(:character(x)), some(:character(y))) if x == y => [(i + 1, j + 1)]
    else => []
  })
}

fn leads_to_star(pieces: [Piece]) -> Bool {
  pieces.first_where(piece => piece is not :any_character) is some(:any_text)
}

// Whether some steps lead from the starts of two patterns to their ends. A position is the number
// of pieces that have been used from each.
fn lines_up(first: Size, second: Size, steps: fn(Size, Size) -> List<(Int, Int)>) -> Bool {
  var reached = Set<(Size, Size)>(), waiting: List<(Size, Size)> = [(0, 0)]
  while waiting.pop() is some((i, j)) {
    if (i, j) == (first, second) { return true }

    for next in steps(i, j) {
      if next.0 <= first and next.1 <= second and not reached.has(next) {
        reached.add(next)
        waiting.push(next)
      }
    }
  }

  false
}

// `*?` is read as `?*`, which matches the same names.
fn pieces_of(pattern: Str) -> List<Piece> {
  var pieces = List<Piece>(), is_escaped = false
  for character in pattern.chars {
    is_after_star = pieces.last() is some(:any_text)
    match character {
      _ if is_escaped => pieces.push(:character(character))
      '\\' => {}
      '*' => if not is_after_star { pieces.push(:any_text) }
      '?' => pieces.insert(
        if is_after_star { pieces.size - 1 } else { pieces.size },
        :any_character,
      )
      else => pieces.push(:character(character))
    }

    is_escaped = not is_escaped and character == '\\'
  }

  // A backslash at the very end has nothing to escape, and matches itself.
  if is_escaped { pieces.push(:character('\\')) }
  pieces
}
