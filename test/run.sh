#!/bin/sh
# Tests the output and exit codes of the built program, $PROGRAM. It runs in an empty folder.
set -eu

# Runs a command, saves what it prints in the files out and err, and checks its exit code.
expect_exit() {
  expected_code=$1
  shift
  code=0
  "$@" > out 2> err || code=$?
  if [ "$code" != "$expected_code" ]; then
    echo "$*: expected exit code $expected_code, but got $code: $(cat err)"
    exit 1
  fi
}

expect_text() {
  grep -qF -- "$2" "$1" || { echo "expected '$2' in $1, but got: $(cat "$1")"; exit 1; }
}

cat > trace <<'END'
0 1 1 start /init permitted=all effective=all inheritable=none bounding=all ambient=none securebits=none
1 1 2 drop bounding sys_module
2 1/7 1 fork 2
END
expect_exit 0 "$PROGRAM" show - --pid 2 < trace
expect_text out 'bounding     all,-sys_module'

expect_exit 2 "$PROGRAM" show missing
expect_text err 'no such file or folder'

expect_exit 2 sh -c 'true | "$PROGRAM" check -'
expect_text err 'no events'
