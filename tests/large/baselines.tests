// Baselines with many entries.

import archcheck { call, callback }
import ./helpers { bare_layers, half_accepted }

fn many_entries(count: Int) -> Int {
  half_accepted(
    bare_layers(4),
    List.filled_by(count, at => call("layer0.f{at}", [call("layer1.f")])),
  )
}

// Every registrant is at fault for every handler, and has a move, since it makes a call of its own.
fn registrants_at_fault(count: Int) -> Int {
  var design = bare_layers(4)
  design.callbacks = List.filled_by(count, at => callback("*.on_*", "layer0.f{at}", "bus"))
  own = List.filled_by(count, at => call("layer0.f{at}", [call("layer2.f")]))
  half_accepted(design, own + [call("bus", List.filled_by(count, at => call("layer1.on_{at}")))])
}
