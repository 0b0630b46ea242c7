#!/bin/sh
# The built program reads a file, a pipe and a named pipe alike, and keeps a reject's every byte.
set -eu

printf '%s\n' 'LogFormat "%h %b" old' 'LogFormat "%h \"%u\" %b" new' > layouts
printf 'a 1\r\n\000\377 torn\r\nb "x \\" \377" 2' > log
printf 'a "-" 1\nb "x \\" \\xff" 2\n' > expected_uniform
printf '\000\377 torn\r\n' > expected_rejects

# Runs the program on the log named $1, and checks what it puts in the folder $2.
check() {
  code=0
  "$PROGRAM" layouts "$1" "$2" || code=$?
  [ "$code" = 1 ]
  cmp expected_uniform "$2/uniform.log"
  cut -f3- "$2/rejects.log" | cmp expected_rejects -
}

check log from_file
cat log | check - from_pipe
mkfifo fifo
timeout 20 cp log fifo &
check fifo from_fifo
wait
