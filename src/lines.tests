import ../archcheck { assign, component }
import ./functions { FunctionTable }
import ./routes { Route }

const gated = Design {
  components: [component("ui"), component("db", ["db.open"])],
  rules: [assign("ui.*", "ui"), assign("db.*", "db")],
}

test "calls that are listed under the same source share a line, whoever else answers for them" {
  table = FunctionTable(gated)
  functions = ["db.emit", "db.lock", "ui.start", "ui.stop"].map(name => table.look_up(name))
  route = Route { caller: 0, target: 1 }
  traffic = [
    Traffic { route, count: 1, sources: [0] },
    Traffic { route, count: 20, sources: [0, 2] },
    Traffic { route, count: 300, sources: [3, 2] },
    Traffic { route, count: 4000, sources: [2, 3] },
  ]

  section = each(Section.links(:forbidden), :bypasses)
  lines = lines_in(section, Diagram(gated), functions, traffic)
  expect lines.map(((line, count)) => "{functions[line.source].name} {count}")
    == ["ui.start 4020", "ui.stop 300"]
}
