# What the scripts in this folder share. It has no #! line, so it isn't run as a test.

tests=$(cd "$(dirname "$0")" && pwd)

# Runs a command, saves what it prints in the files out and err, and checks its exit code.
expect_exit() {
  expected_code=$1
  shift
  code=0
  "$@" > out 2> err || code=$?
  if [ "$code" != "$expected_code" ]; then
    echo "$*: expected exit code $expected_code, but got $code: $(cat err)"
    exit 1
  fi
}

# Runs a command for at most this many seconds. The limit is on processor time, so that a busy
# machine doesn't fail the test.
within() {
  (ulimit -t "$1"; shift; "$@")
}

# Runs an awk program that has json.awk's functions. Any further arguments are options for awk.
write_json() {
  awk_program=$1
  shift
  awk "$@" "$(cat "$tests/json.awk") $awk_program"
}

# Prints what's in README.md's code blocks of this language.
readme_blocks() {
  sed -n '/^```'"$1"'$/,/^```$/p' "$tests/../README.md" | grep -v '^```'
}
