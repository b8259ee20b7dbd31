#!/bin/sh
# Runs README.md's examples in a new program, since users copy them.
set -eu

. test/new_program.sh

# Prints the first block in the language $2 after the heading $1.
block() {
  sed -n "/^#* $1\$/,\$p" "$package/README.md" |
    awk -v start="\`\`\`$2" 'inside && /^```/ { exit } inside; $0 == start { inside = 1 }'
}

# Builds standard input as ./example.
build_program() {
  cat > src/main.stet
  stet build src/main.stet --dev -o example
}

# The same, for statements that may use the first example's `graph`.
build_statements() {
  { block scc stet | sed '/^  graph = /q'; sed 's,^,  ,'; echo '}'; } | build_program
}

prints_as_shown() {
  ./example > printed
  block "$1" text | diff - printed
}

limiting='Limiting a search'
planning='Planning the work after a change'
no_work='Leaving out what has no work'

# Each example prints what's shown below it.
block scc stet | build_program
prints_as_shown scc
block "$limiting" stet | build_program
prints_as_shown "$limiting"
block "$planning" stet | build_statements
prints_as_shown "$planning"
{ block "$no_work" stet; block "$planning" stet | sed 1d; } | build_statements
prints_as_shown "$no_work"

# Here the example of planning is asked about its arguments.
block "$planning" stet |
  sed 's/affected_by(\[[^]]*\])/affected_by(Env.args().map(arg => "{arg}"))/' | build_statements

./example Log log > printed
diff - printed <<'END'
unknown file: Log
stage 0: rebuilding log because log changed
stage 1: rebuilding orders, customers because log changed
   held up by loop 1
stage 2: rebuilding app because log changed
   held up by loop 1
END

# Whatever it's asked, it reports each unknown key once, in order, and works through the rest.
keys='log orders Log mail'
for a in $keys; do for b in $keys; do for c in $keys; do
  known=$(printf '%s\n' $a $b $c | awk '/^(log|orders)$/')
  printf '%s\n' $a $b $c | awk '/^(Log|mail)$/ && !seen[$0]++ { print "unknown file: " $0 }' > expected
  ./example $known >> expected
  ./example $a $b $c > printed
  diff expected printed || { echo "asked about $a, $b and $c"; exit 1; }
done; done; done
