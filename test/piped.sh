#!/bin/sh
# Pipes games into the built program, $PROGRAM. Each writes its log in its own way, after the
# program has started. The limits on files, and named pipes, are real only here.
set -eu

scene() { printf 'box 0 0 2 2\nmove 1 0\n'; }

# Runs the game $2, whose log $1 ends up wrong.
expect_flagged() {
  code=0
  { sleep 0.3; "$2"; } | timeout 20 "$PROGRAM" --log "$1" > out || code=$?
  if [ "$code $(tail -n 1 out)" != "1 the log first disagrees at move 1" ]; then
    echo "$2: exit code $code: $(cat out)"
    exit 1
  fi
}

rewrites() { scene; sleep 0.3; echo 5 0 > old.log; }
echo 1 0 > old.log
expect_flagged old.log rewrites

replaces() { echo 5 0 > draft; mv draft old.log; scene; }
echo 1 0 > old.log
expect_flagged old.log replaces

creates() { echo 5 0 > new.log; scene; }
expect_flagged new.log creates

makes_a_folder() { mkdir logs; echo 5 0 > logs/new.log; scene; }
expect_flagged logs/new.log makes_a_folder

# These wait until the log's pipe has a reader, or until more than a pipe holds has been read.
mkfifo pipe.log
logs_first() { timeout 20 sh -c 'echo 5 0 > pipe.log'; scene; }
expect_flagged pipe.log logs_first

logs_last() { scene; seq -f '# %g' 100000; timeout 20 sh -c 'echo 5 0 > pipe.log'; }
expect_flagged pipe.log logs_last
