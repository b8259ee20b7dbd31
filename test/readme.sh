#!/bin/sh
# Runs README.md's examples in a new program, since users copy them.
set -eu

package=$PWD
scratch=$(mktemp -d)
trap 'rm -rf "$scratch"' EXIT

stet new "$scratch/reader" tool empty
cd "$scratch/reader"
stet add "$package" graphs/scc

# Prints the first block in the language $2 after the heading $1.
block() {
  sed -n "/^#* $1\$/,\$p" "$package/README.md" |
    awk -v start="\`\`\`$2" 'inside && /^```/ { exit } inside; $0 == start { inside = 1 }'
}

# Builds the statements on standard input as ./example. They can use the first example's `graph`.
build_statements() {
  { block scc stet | sed '/^  graph = /q'; sed 's,^,  ,'; echo '}'; } > src/main.stet
  stet build src/main.stet --dev -o example
}

planning='Planning the work after a change'
block "$planning" stet | sed 's/affected_by(\[[^]]*\])/affected_by(["Log", "log"])/' | build_statements
./example > printed
diff - printed <<'END'
unknown file: Log
stage 0: rebuilding log because log changed
stage 1: rebuilding orders, customers because log changed
   held up by loop 1
stage 2: rebuilding app because log changed
   held up by loop 1
END
