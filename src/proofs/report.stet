// Why what's found in the package's tables is true of the user's design and calls.

part of report

proof fn links_by_name(
  links: [Link],
  lines: [(Line, Times)],
  verdict: Verdict,
  design: Design,
  diagram: Diagram,
  functions: [Function],
  traffic: [Traffic],
  calls: [Call],
) {
  require diagram.follows(design), accounts_for(design, functions, traffic, calls)
  require functions.all_distinct(function => function.name)
  require are_lines(lines, :links(verdict), diagram, functions, traffic)
  require lists_lines(links, diagram, functions, lines)

  claim lists_calls(links, verdict, design, calls)

  counts_by_name(design, diagram, functions, traffic, calls, verdict)
  each_call_is_merged(design, functions, traffic, calls)
  section = Section.links(verdict)
  prove every merged in traffic {
    (line_of(section, diagram, functions, merged) is not none)
        == (worst_verdict(diagram, functions, merged) == verdict)
      and worst_verdict(diagram, functions, merged)
        == verdict_on(design, merged.route.named(functions))
  } by {
    names_by_name(section, design, diagram, functions, merged)
    charges_by_name(design, diagram, functions, merged)
  }

  prove count_listed(section, diagram, functions, traffic)
    == charged_with(diagram, functions, traffic, verdict)
  prove every link in links {
    every seen in link.calls {
      every entry in lines {
        if is_under(link, seen, diagram, functions, entry) {
          belongs_in(link, seen, verdict, design, calls) and every merged in traffic {
            if line_of(section, diagram, functions, merged) == entry.0 {
              is_line_for(seen, section, design, merged.route.named(functions))
            }
          }
        }
      }
    }
  } by {
    line_by_name(seen, entry, section, design, diagram, functions, traffic, calls)
  }
}

proof fn bypasses_by_name(
  found: [Bypass],
  lines: [(Line, Times)],
  design: Design,
  diagram: Diagram,
  functions: [Function],
  traffic: [Traffic],
  calls: [Call],
) {
  require diagram.follows(design), accounts_for(design, functions, traffic, calls)
  require functions.all_distinct(function => function.name)
  require are_lines(lines, :bypasses, diagram, functions, traffic)
  require lists_bypasses(found, diagram, functions, lines)

  claim are_bypasses(found, design, calls)

  each_call_is_merged(design, functions, traffic, calls)
  prove every merged in traffic {
    (line_of(:bypasses, diagram, functions, merged) is none)
      == (named_in(design, merged.route.named(functions), :bypasses) is none)
  } by {
    names_by_name(:bypasses, design, diagram, functions, merged)
  }

  prove every bypass in found {
    every seen in bypass.calls {
      every entry in lines {
        if is_behind(bypass, seen, diagram, functions, entry) {
          belongs_under(bypass, seen, design, calls) and every merged in traffic {
            if line_of(:bypasses, diagram, functions, merged) == entry.0 {
              is_line_for(seen, :bypasses, design, merged.route.named(functions))
            }
          }
        }
      }
    }
  } by {
    line_by_name(seen, entry, :bypasses, design, diagram, functions, traffic, calls)
    diagram.judges_by_name(design, functions[entry.0.source], functions[entry.0.target])
  }
}
