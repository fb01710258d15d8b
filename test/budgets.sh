#!/bin/sh
# Checks that some ways to write a large design cost about what a plain one does. stet counts the
# work and the memory, so the result doesn't depend on how fast or busy the machine is.

status=0

# Prints the work and the most bytes held, for a line that's run in tests/large/FILE.tests.
cost() {
  stet eval "tests/large/$1.tests" --for 5m --cost "$2" |
    sed -n 's/.*cost: \([0-9]*\) units of work, and \([0-9]*\) bytes.*/\1 \2/p'
}

# Sets the line that the next ones are compared with.
plain() {
  plain=$2
  set -- $(cost "$1" "$2")
  plain_work=$1 plain_bytes=$2
}

# A line may take these percentages of the plain one's work and memory.
within() {
  work_limit=$1 bytes_limit=$2 line=$4
  set -- $(cost "$3" "$line")
  work=$1 bytes=$2
  if [ -z "$bytes" ] || [ -z "$plain_bytes" ]; then
    echo "$line: stet gave no cost, as when a line fails or runs too long"
    status=1
  elif [ $((100 * work)) -gt $((work_limit * plain_work)) ] ||
    [ $((100 * bytes)) -gt $((bytes_limit * plain_bytes)) ]; then
    echo "$line: $((100 * work / plain_work))% of the work and $((100 * bytes / plain_bytes))% of the memory of $plain"
    status=1
  fi
}

plain calls 'plain_ring(500)'
within 150 125 callbacks 'idle_pool(500)'
within 150 125 callbacks 'busy_pool(500)'
within 100 175 patterns 'exact_rules(500)'

plain patterns 'wildcard_entry_points(500)'
within 100 125 patterns 'exact_entry_points(500)'

# Registrations that apply to few calls take no memory for each function, however they're written.
plain calls 'plain_ring(100)'
within 150 125 callbacks 'unlike_dispatchers(100)'
within 150 125 callbacks 'wide_dispatchers(100)'
within 150 125 callbacks 'wide_and_narrow(100)'
within 5000 125 callbacks 'unlike_patterns(100)'  # Each name is matched against each of those patterns.

plain permissions 'denied_to_a_neighbor(3000)'
within 200 125 permissions 'denied_to_the_app(3000)'

plain permissions 'allowed_to_a_neighbor(4000)'
within 200 125 permissions 'allowed_to_the_app(4000)'

# A link costs only the permissions that cover it, however many cover its caller.
plain permissions 'from_modules(1000)'
within 125 125 permissions 'to_modules(1000)'
within 200 150 permissions 'both_ways(1000)'
exit $status
