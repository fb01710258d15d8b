// Recordings with many trees, deep ones or many distinct calls.

import archcheck { Totals, call, check, helper }
import ./helpers { bare_layers, ring, round_the_ring }

fn repeated_trees(count: Int) -> Totals {
  check(bare_layers(4), List.filled(count, call("layer0.f", [call("layer1.f")]))).totals
}

fn deep_helpers(count: Int) -> Totals {
  var design = bare_layers(4), tree = call("layer1.f")
  design.rules.push(helper("util.*"))
  for at in 0..count { tree = call("util.f{at}", [tree]) }
  check(design, [call("layer0.f", [tree])]).totals
}

fn one_busy_caller(count: Int) -> Totals {
  check(bare_layers(4), [
    call("layer0.f", List.filled_by(count, at => call("layer1.f{at}"))),
  ]).totals
}

fn one_busy_target(count: Int) -> Totals {
  check(
    bare_layers(4),
    List.filled_by(count, at => call("layer0.f{at}", [call("layer1.f")])),
  ).totals
}

fn plain_ring(count: Int) -> Totals { check(ring(count), round_the_ring(count)).totals }
