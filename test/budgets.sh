#!/bin/sh
# Checks that some ways to write a large design cost about what a plain one does. stet counts the
# work and the memory, so the result doesn't depend on how fast or busy the machine is.

status=0

# Prints the work and the most bytes held, for a line that's run in tests/FILE.tests.
cost() {
  stet eval "tests/$1.tests" --for 5m --cost "$2" |
    sed -n 's/.*cost: \([0-9]*\) units of work, and \([0-9]*\) bytes.*/\1 \2/p'
}

# Sets the line that the next ones are compared with.
plain() {
  file=$1 plain=$2
  set -- $(cost "$file" "$plain")
  plain_work=$1 plain_bytes=$2
}

# A line may take these percentages of the plain one's work and memory.
within() {
  set -- "$@" $(cost "$file" "$3")
  if [ -z "$5" ] || [ -z "$plain_bytes" ]; then
    echo "$3: stet gave no cost, as when a line fails or runs too long"
    status=1
  elif [ $((100 * $4)) -gt $(($1 * plain_work)) ] || [ $((100 * $5)) -gt $(($2 * plain_bytes)) ]; then
    echo "$3: $((100 * $4 / plain_work))% of the work and $((100 * $5 / plain_bytes))% of the memory of $plain"
    status=1
  fi
}

plain ring 'plain_ring(500)'
within 150 125 'idle_pool(500)'
within 150 125 'busy_pool(500)'
within 100 175 'exact_rules(500)'

plain ring 'wildcard_entry_points(500)'
within 100 125 'exact_entry_points(500)'

# Registrations that apply to few calls take no memory for each function, however they're written.
plain ring 'plain_ring(100)'
within 150 125 'unlike_dispatchers(100)'
within 150 125 'wide_dispatchers(100)'
within 150 125 'wide_and_narrow(100)'
within 5000 125 'unlike_patterns(100)'  # Each name is matched against each of those patterns.

plain modules 'denied_to_a_neighbor(3000)'
within 200 125 'denied_to_the_app(3000)'

plain modules 'allowed_to_a_neighbor(4000)'
within 200 125 'allowed_to_the_app(4000)'

# A link costs only the permissions that cover it, however many cover its caller.
plain modules 'from_modules(1000)'
within 125 125 'to_modules(1000)'
within 200 150 'both_ways(1000)'
exit $status
