// Compares patterns with each other. glob compares a pattern with a name.

type Piece = any_text | any_character | character(Char)

// Returns the one name that a pattern matches, or none if it has a wildcard.
pub fn only_match(pattern: Str) -> Text? {
  var name = ""
  for piece in pieces_of(pattern) {
    :character(character) = piece else return none
    name.push_char(character)
  }

  name
}

// Whether some name matches both patterns.
pub fn overlap(first: Str, second: Str) -> Bool {
  (a, b) = (pieces_of(first), pieces_of(second))
  lines_up(a.size, b.size, (i, j) => {
    if a.get(i) is some(:any_text) or b.get(j) is some(:any_text) {
      return [(i + 1, j), (i, j + 1)]
    }

    (some(x), some(y)) = (a.get(i), b.get(j)) else return []
    if x == y or x is :any_character or y is :any_character { [(i + 1, j + 1)] } else { [] }
  })
}

// Whether each piece of `narrow` is taken by a piece of `wide` that matches all that it does. Then
// `wide` matches every name that `narrow` matches.
pub fn includes(wide: Str, narrow: Str) -> Bool {
  (a, b) = (pieces_of(wide), pieces_of(narrow))
  lines_up(a.size, b.size, (i, j) => match (a.get(i), b.get(j)) {
    (some(:any_text), _) => [(i + 1, j), (i, j + 1)]
    // A `*` may match nothing, so a `?` can only pass it on to a `*` that follows.
    (some(:any_character), some(:any_text)) if leads_to_star(a[i..]) => [(i, j + 1)]
    (some(:any_character), some(:any_character | :character(_))) => [(i + 1, j + 1)]
    (some(:character(x)), some(:character(y))) if x == y => [(i + 1, j + 1)]
    else => []
  })
}

fn leads_to_star(pieces: [Piece]) -> Bool {
  pieces.first_where(piece => piece is not :any_character) is some(:any_text)
}

// Whether some steps lead from the starts of two patterns to their ends. A position is the number
// of pieces that have been used from each.
fn lines_up(first: Size, second: Size, steps: fn(Size, Size) -> List<(Int, Int)>) -> Bool {
  var reached = Set<(Size, Size)>(), waiting: List<(Size, Size)> = [(0, 0)]
  while waiting.pop() is some((i, j)) {
    if (i, j) == (first, second) { return true }

    for next in steps(i, j) {
      if next.0 <= first and next.1 <= second and not reached.has(next) {
        reached.add(next)
        waiting.push(next)
      }
    }
  }

  false
}

// `*?` is read as `?*`, which matches the same names.
fn pieces_of(pattern: Str) -> List<Piece> {
  var pieces = List<Piece>(), is_escaped = false
  for character in pattern.chars {
    is_after_star = pieces.last() is some(:any_text)
    match character {
      _ if is_escaped => pieces.push(:character(character))
      '\\' => {}
      '*' => if not is_after_star { pieces.push(:any_text) }
      '?' => pieces.insert(
        if is_after_star { pieces.size - 1 } else { pieces.size },
        :any_character,
      )
      else => pieces.push(:character(character))
    }

    is_escaped = not is_escaped and character == '\\'
  }

  // A backslash at the very end has nothing to escape, and matches itself.
  if is_escaped { pieces.push(:character('\\')) }
  pieces
}
