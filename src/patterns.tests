import glob { matches_wildcard }
import ../tests/helpers { words }

test "every two short patterns compare as the names that they match do" {
  names = words(["a", "b", "x"], 4)
  patterns = words(["a", "b", "?", "*"], 3)
  matched = patterns.map(pattern => Set.of(names.filter(name => matches_wildcard(pattern, name))))
  for i, first in patterns {
    for j, second in patterns {
      expect overlap(first, second) == matched[i].has_any(matched[j])
      expect includes(first, second) == matched[i].has_all(matched[j])
    }
  }
}
