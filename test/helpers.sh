# What the scripts share. Each starts in an empty folder, with the built program in $PROGRAM.
top=$PWD

fail() {
  echo "$1: $(cat "$top/err")"
  exit 1
}

# Takes the exit code that's wanted, and the program's arguments. What it prints is left in the file
# out, and its standard error in err.
run() {
  wanted=$1
  shift
  code=0
  "$PROGRAM" "$@" > "$top/out" 2> "$top/err" || code=$?
  [ "$code" = "$wanted" ] || fail "$*: exit code $code, not $wanted"
}

# The same, for a run that has to print nothing.
expect_exit() {
  run "$@"
  shift
  [ ! -s "$top/out" ] || fail "$*: it printed something"
}

# Takes the arguments of a run that has to succeed, and may print.
expect_output() { run 0 "$@"; }

# Takes something that the last run's standard error has to say.
expect_said() { grep -qF -- "$1" "$top/err" || fail "it didn't say $1"; }
