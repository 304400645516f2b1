# What the importer scripts share. They read it with `.`, and it has no #!, so it isn't run alone.

# Makes a project that imports the package, with standard input as its src/main.stet. Fails unless
# that program is proved, and prints $1. Call it from the package's top.
check_importer() {
  package=$(pwd)
  work=$(mktemp -d)
  trap 'rm -rf "$work"' EXIT
  program=$(cat)
  cd "$work"
  stet new . tool empty
  stet add "$package" local/labeled
  rm -f src/main.tests
  printf '%s\n' "$program" > src/main.stet
  stet prove --thorough
  test "$(stet run src/main.stet)" = "$1"
}
