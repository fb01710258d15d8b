// What the large designs share. The other files in this folder each make one part of a design or a
// recording large, and test/growth.sh and test/budgets.sh measure them.

import archcheck {
  Baseline, CallTree, Design, Entry, allow, assign, call, check, component, helper, take_baseline,
}

// Layers that each have a rule, and no permissions.
pub fn bare_layers(count: Int) -> Design {
  Design {
    components: List.filled_by(count, at => component("layer{at}")),
    rules: List.filled_by(count, at => assign("layer{at}.*", "layer{at}")),
  }
}

// Components that may each call the next, with the first after the last.
pub fn ring(count: Int) -> Design {
  Design {
    components: List.filled_by(count, at => component("m{at}")),
    rules: [helper("util.*")] + List.filled_by(count, at => assign("m{at}.*", "m{at}")),
    permissions: List.filled_by(count, at => allow("m{at}", "m{(at + 1) % count}")),
  }
}

// Each component has 200 functions, and each calls the one of the same name in the next component.
pub fn round_the_ring(count: Int) -> List<CallTree> {
  List.filled_by(200 * count, at => {
    (from, function) = (at / 200, at % 200)
    call("m{from}.f{function}", [call("m{(from + 1) % count}.f{function}")])
  })
}

// A name that has to be escaped, and isn't ASCII.
pub fn pasted(kind: Str, at: Int) -> Text { "(*{kind}).é?\\{at}" }

// Goes through the whole routine with every other entry taken, and as many that are stale.
pub fn half_accepted(design: Design, trees: [CallTree]) -> Int {
  taken = take_baseline(design, trees).entries()
  entries = taken.chunks(2)
    .list()
    .flat_map(pair => [pair[0], Entry { ..pair[0], target: "{pair[0].target}.old" }])
  baseline = Baseline.parse("{Baseline(entries)}")
  found = check(design, trees, against: baseline).comparison else panic("a baseline was given")
  baseline.tightened(found).entries().size
}
