#!/bin/sh
# Tests the output and exit codes of the built program, $PROGRAM. It runs in an empty folder.
set -eu

# Runs a command, saves what it prints in the files out and err, and checks its exit code.
expect_exit() {
  expected_code=$1
  shift
  code=0
  "$@" > out 2> err || code=$?
  if [ "$code" != "$expected_code" ]; then
    echo "$*: expected exit code $expected_code, but got $code: $(cat err)"
    exit 1
  fi
}

expect_text() {
  grep -qF -- "$2" "$1" || { echo "expected '$2' in $1, but got: $(cat "$1")"; exit 1; }
}

cat > vat <<'END'
title "IVA"
input ventas "Ventas": money
result iva "IVA" = round(ventas * 16%, cents)
END

expect_exit 0 "$PROGRAM" blank vat
expect_text out 'Multiplique la línea 1 por 0.16.'

expect_exit 0 "$PROGRAM" fill vat ventas=1,234.56
expect_text out ' 197.53 ]'

expect_exit 1 "$PROGRAM" fill vat
expect_text err 'no value for ventas'

expect_exit 2 "$PROGRAM" blank missing
expect_text err 'no such file or folder'
