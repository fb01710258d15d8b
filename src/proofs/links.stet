// Why showing each group of lines shows all of the lines, and no others.

part of links

spec fn are_groups<K: Key>(
  groups: Map<K, List<(Line, Times)>>,
  lines: [(Line, Times)],
  keys: [K],
) -> Bool {
  groups.values().sum(group => group.sum(entry => entry.1)) == lines.sum(entry => entry.1)
    and (every key, group in groups {
      group.size > 0 and every entry in group {
        any at, filed in lines { filed == entry and keys.get(at) == key }
      }
    })
    and every entry in lines {
      any _, group in groups { group.has(entry) }
    }
}

proof fn links_list_lines(
  links: [Link],
  groups: Map<(ComponentId, ComponentId), List<(Line, Times)>>,
  ends: [(ComponentId, ComponentId)],
  diagram: Diagram,
  functions: [Function],
  lines: [(Line, Times)],
) {
  spec all = groups.entry_list()

  require are_groups(groups, lines, ends), ends.size == lines.size
  require every at, (line, _) in lines {
    functions.get(line.source)?.home == ends[at].0
      and functions.get(line.target)?.home == ends[at].1
  }

  require links.size == all.size and every at, link in links {
    diagram.components.get(all[at].key.0)?.path == link.from
      and diagram.components.get(all[at].key.1)?.path == link.to
      and link.count == all[at].value.sum(entry => entry.1)
      and shows_each(link.calls, functions, all[at].value)
  }

  claim lists_lines(links, diagram, functions, lines)

  prove every at, link in links {
    every seen in link.calls {
      every entry in all[at].value {
        if shows(seen, functions, entry) {
          shows_link(seen, all[at].key, functions, entry)
            and is_under(link, seen, diagram, functions, entry)
        }
      }
    }
  }
}

proof fn bypasses_list_lines(
  found: [Bypass],
  groups: Map<ComponentId, List<(Line, Times)>>,
  gates: [ComponentId],
  diagram: Diagram,
  functions: [Function],
  lines: [(Line, Times)],
) {
  spec all = groups.entry_list()

  require are_groups(groups, lines, gates), gates.size == lines.size
  require every at, (line, _) in lines {
    functions.get(line.source) is some(source)
      and functions.get(line.target) is some(target)
      and diagram.goes_round(source, target, gates[at])
  }

  require found.size == all.size and every at, bypass in found {
    diagram.components.get(all[at].key) is some(entered)
      and bypass.component == entered.path
      and bypass.entry_points == entered.entry_points
      and bypass.count == all[at].value.sum(entry => entry.1)
      and shows_each(bypass.calls, functions, all[at].value)
  }

  claim lists_bypasses(found, diagram, functions, lines)

  prove every at, bypass in found {
    every seen in bypass.calls {
      every entry in all[at].value {
        if shows(seen, functions, entry) {
          shows_bypass(seen, all[at].key, diagram, functions, entry)
            and is_behind(bypass, seen, diagram, functions, entry)
        }
      }
    }
  }
}
