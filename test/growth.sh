#!/bin/sh
# Checks that the work grows no faster than README.md says, for the shapes in tests/large/.
# stet counts the work, so the result doesn't depend on how fast or busy the machine is.

status=0

work() {
  stet eval "tests/large/$file.tests" --cost "$1($2)" | sed -n 's/.*cost: \([0-9]*\) units.*/\1/p'
}

# Doubling the size may multiply the work by this factor, and by a quarter more.
grows() {
  shape=$1 size=$2 factor=$3
  small=$(work "$shape" "$size")
  large=$(work "$shape" $((2 * size)))
  if [ -z "$small" ] || [ -z "$large" ] || [ $((4 * large)) -gt $((5 * factor * small)) ]; then
    echo "$shape: the work grew from $small to $large, which is more than $factor times"
    status=1
  fi
}

file=calls
grows repeated_trees 2000 2     # the trees' nodes
grows deep_helpers 2000 2
grows one_busy_caller 2000 2    # distinct calls
grows one_busy_target 2000 2

file=patterns
grows exact_names 1000 2        # patterns that have no wildcard
grows exact_dispatchers 1000 2
grows chained_layers 200 4      # functions times wildcards, and the square of the components
grows shared_entry_points 40 8  # permissions times components, and those that share a pattern

file=callbacks
grows deep_dispatchers 2000 2   # the trees' nodes
grows busy_dispatcher 2000 2
grows own_handlers 200 4        # functions times wildcards
grows shared_handlers 60 4      # distinct calls times their registrants

file=permissions
grows dense_links 40 8          # distinct calls, and permissions, times components
grows spare_links 20 8
grows nested_spare_links 16 16  # links times the permissions that cover each
grows from_modules 400 4        # the square of the components, whichever end is the parent
grows to_modules 400 4
grows both_ways 400 4
grows allowed_and_denied 400 4

file=baselines
grows many_entries 2000 2       # a baseline's entries
grows registrants_at_fault 60 4
exit $status
