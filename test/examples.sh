# Takes the examples out of README.md, for the scripts that source this from the project's top.
readme=$PWD/README.md

example_count() { grep -c '^```stet' "$readme"; }

# Prints the example with this number, counting from 1.
example() {
  awk -v wanted="$1" '/^```/ { inside = /stet/ && ++seen == wanted; next } inside' "$readme"
}
