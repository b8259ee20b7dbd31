#!/bin/sh
# Runs README.md's examples in a new program, since users copy them.
set -eu

. test/new_program.sh

# Prints the first block in the language $2 after the heading $1.
block() {
  sed -n "/^#* $1\$/,\$p" "$package/README.md" |
    awk -v start="\`\`\`$2" 'inside && /^```/ { exit } inside; $0 == start { inside = 1 }'
}

# Builds standard input as ./example.
build_program() {
  cat > src/main.stet
  stet build src/main.stet --dev -o example
}

# Builds the example under the heading $1, so that it plans for its arguments.
build_for_arguments() {
  block "$1" stet |
    sed 's/affected_by(\[[^]]*\])/affected_by(Env.args().map(arg => "{arg}"))/' | build_program
}

planning='Planning the work after a change'
no_work='Leaving out what has no work'

# Each example is a whole program, which prints what's shown below it.
for example in 'Finding components' 'Limiting a search' "$planning" "$no_work"; do
  block "$example" stet | build_program
  ./example > printed
  block "$example" text | diff - printed
done

# This answer is written out, so that it can't change along with the README.
build_for_arguments "$planning"
./example Log log > printed
diff - printed <<'END'
unknown file: Log
stage 0: rebuilding log because log changed
stage 1: rebuilding orders, customers because log changed
   held up by loop 1
stage 2: rebuilding app because log changed
   held up by loop 1
END

# Whatever an example of planning is asked, it reports each unknown key once, in order, and works
# through the rest.
keys='log orders Log mail'
for example in "$planning" "$no_work"; do
  build_for_arguments "$example"
  for a in $keys; do for b in $keys; do for c in $keys; do
    known=$(printf '%s\n' $a $b $c | awk '/^(log|orders)$/')
    printf '%s\n' $a $b $c | awk '/^(Log|mail)$/ && !seen[$0]++ { print "unknown file: " $0 }' > expected
    ./example $known >> expected
    ./example $a $b $c > printed
    diff expected printed || { echo "$example: asked about $a, $b and $c"; exit 1; }
  done; done; done
done
