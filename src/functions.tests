import ../archcheck { assign, callback, component, helper }

fn sources(caller: Str, target: Str) -> List<Text> {
  var table = FunctionTable(Design {
    components: [component("app")],
    rules: [helper("*.wrap"), assign("*", "app")],
    callbacks: [
      callback("ui.*", registered_by: "ui.start", called_by: "bus.*"),
      callback("ui.draw", registered_by: "ui.start", called_by: "bus.emit"),
      callback("ui.draw", registered_by: "db.open", called_by: "bus.emit"),
    ],
  })

  (from, to) = (table.id_of(caller), table.id_of(target))
  table.sources_of(Route { caller: from, target: to }).map(id => table.functions[id].name)
}

test "whoever registered a callback answers for its dispatcher's call" {
  expect sources("bus.flush", "ui.draw") == ["ui.start"]
  expect sources("bus.emit", "ui.draw") == ["ui.start", "db.open"]
}

test "a registration covers no other caller or target" {
  expect sources("db.save", "ui.draw") == ["db.save"]
  expect sources("bus.emit", "db.save") == ["bus.emit"]
}

test "a helper isn't a callback, but may be a dispatcher" {
  expect sources("bus.emit", "ui.wrap") == ["bus.emit"]
  expect sources("bus.wrap", "ui.draw") == ["ui.start"]
}
