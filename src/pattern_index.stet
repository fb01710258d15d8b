// Finds which of many patterns match a name. A design may have an exact one for every function, so
// those are looked up, and only the ones with a wildcard are tried in turn. Those go straight to
// glob, since all that `is_match` adds is for an exact pattern.

import glob
import ./meaning { is_exact, matches }
import ./patterns { only_match }

pub type PatternIndex {
  pub readonly patterns: List<Text>,
  // The positions of the exact patterns, by the name that each matches.
  exact: Map<Text, List<Size>>,
  // The positions of the others, in order.
  pub readonly wildcards: List<Size>,
}
  claim are_exact_in(@exact, @patterns) and are_wildcards_in(@wildcards, @patterns)

pub fn PatternIndex.new(take patterns: List<Text>) -> PatternIndex {
  claim result.patterns == old patterns

  var exact = Map<Text, List<Size>>(), wildcards = List<Size>()
  for at, pattern in patterns {
    invariant are_exact_in(exact, patterns[..at]) and are_wildcards_in(wildcards, patterns[..at])

    if only_match(pattern) is some(name) {
      exact.get_or_insert(name, []).push(at)
    } else {
      wildcards.push(at)
    }
  }

  PatternIndex { patterns, exact, wildcards }
}

// Returns the position of the first pattern that matches a name, whether it's exact or not.
pub fn PatternIndex.first_match(self, name: Str) -> Size? {
  claim result == @patterns.find_where(pattern => matches(pattern, name))

  first_exact = @exact.get(name)?.min()
  for at in @wildcards {
    if first_exact is some(first) and first < at { break }
    if glob.matches_wildcard(@patterns[at], name) { return at }
  }

  first_exact
}

// Returns the patterns that match a name.
pub fn PatternIndex.matching(self, name: Str) -> List<Text> {
  claim every pattern: Text {
    result.has(pattern) == (@patterns.has(pattern) and matches(pattern, name))
  }

  var found = @wildcards.filter(at => glob.matches_wildcard(@patterns[at], name))
  if @exact.get(name) is some(positions) { found.extend(positions) }
  found.map(at => @patterns[at])
}

spec fn are_exact_in(exact: Map<Text, List<Size>>, patterns: [Text]) -> Bool {
  every name: Text {
    every at: Size {
      (exact.get(name) is some(positions) and positions.has(at))
        == (patterns.get(at) is some(pattern) and is_exact(pattern) and matches(pattern, name))
    }
  }
}

spec fn are_wildcards_in(wildcards: [Size], patterns: [Text]) -> Bool {
  (every at: Size {
    wildcards.has(at) == (patterns.get(at) is some(pattern) and not is_exact(pattern))
  })
    and every later, at in wildcards {
      every earlier in wildcards[..later] { earlier < at }
    }
}
