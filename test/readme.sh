#!/bin/sh
# Runs README.md's examples as they're shown, in a new program that adds this package.
set -e

package=$PWD
program=$(mktemp -d)
trap 'rm -rf "$program"' EXIT
cd "$program"

# Prints README.md's Nth block of a language.
block() {
  awk -v fence="\`\`\`$1" -v wanted="$2" '
    $0 == "```" { inside = 0 }
    inside { print }
    $0 == fence { inside = ++seen == wanted }
  ' "$package/README.md"
}

mkdir src
head -n 1 "$package/package.stet" > package.stet
block stet 1 > src/main.stet
stet add "$package" local/archcheck
stet run src/main.stet > printed
block text 1 | diff - printed

# The baseline's example passes a known violation. It fails a new one, a build that recorded no
# calls, and one whose calls weren't judged.
block stet 2 > src/main.stet
cat >> src/main.stet <<'END'

fn main() -> u8 {
  design = Design {
    components: ["ui", "orders", "db"].map(path => archcheck.component(path)),
    rules: ["ui", "orders", "db"].map(path => archcheck.assign("{path}.*", path)),
    permissions: [archcheck.allow("ui", "orders"), archcheck.allow("orders", "db")],
  }

  query = archcheck.call("db.query")
  known = archcheck.call("ui.export", [query])
  unjudged = archcheck.call("ui.list", [archcheck.call("lib.map", [query])])
  accept_violations(design, [known])
  tighten(design, [])
  is_right = has_nothing_new(design, [known])
    and not has_nothing_new(design, [known, archcheck.call("ui.list", [query])])
    and not has_nothing_new(design, [])
    and not has_nothing_new(design, [archcheck.call("ui.export")])
    and not has_nothing_new(design, [unjudged])
    and not has_nothing_new(design, [known, unjudged])
  if is_right { 0 } else { 1 }
}
END
stet needs --fix
stet run src/main.stet
echo 'ui.export -> db.query' | diff - archcheck.baseline
