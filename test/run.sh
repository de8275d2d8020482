#!/bin/sh
# Tests the output and exit codes of the built program, $PROGRAM. It runs in an empty folder.
set -eu

# Waits for its turn, so that it can't slow a script that's timing the program. See program.py.
exec 9< "$PROGRAM"
flock 9

# Runs a command, saves what it prints in the files out and err, and checks its exit code.
expect_exit() {
  expected_code=$1
  shift
  code=0
  "$@" > out 2> err || code=$?
  if [ "$code" != "$expected_code" ]; then
    echo "$*: expected exit code $expected_code, but got $code: $(cat err)"
    exit 1
  fi
}

expect_text() {
  grep -qF -- "$2" "$1" || { echo "expected '$2' in $1, but got: $(cat "$1")"; exit 1; }
}

cat > job <<END
cable RG-213 8 m 50 ohm 0.66 vf 2.0 dB/100m at 10 MHz
reading 14.000 MHz 19 -12
reading 14.350 MHz 21 4
END
expect_exit 0 "$PROGRAM" job
expect_text out '14.000 to 14.350 MHz'

if [ -w /dev/full ]; then
  expect_exit 4 sh -c '"$PROGRAM" job > /dev/full'
  expect_text err 'the output is incomplete'
fi

for reactance in 0 50; do
  cat > no-resistance <<END
cable lossless 8 m 50 ohm 0.66 vf 0 dB/100m at 10 MHz
reading 14 MHz 0 0
reading 14.35 MHz 0 $reactance
END
  expect_exit 1 "$PROGRAM" no-resistance
  expect_text out 'No part of it can be matched'
  expect_text out '14.000   1000+'
done

# The largest job that's accepted: a band of 20 to 1, and 100 wavelengths of cable.
cat > largest <<END
cable lossless 659.543 m 50 ohm 0.66 vf 0 dB/100m at 10 MHz
reading 1.5 MHz 40 -5
reading 30 MHz 45 20
END
expect_exit 0 "$PROGRAM" largest
expect_text out 'TARGET MET'

# A sweep is found from the job's folder, by any kind of path.
mkdir shack
printf '# MHz RI\n14 0 0\n' > 'my sweep'
ln -s '../my sweep' shack/latest
for name in '../my sweep' "$PWD/my sweep" latest; do
  printf '%s\n' 'cable RG-213 1 m 50 ohm 0.66 vf 2.0 dB/100m at 10 MHz' "sweep $name" > shack/job
  expect_exit 0 "$PROGRAM" shack/job
  expect_text out '14.000 MHz, from 1 reading'
done

expect_exit 2 "$PROGRAM" missing
expect_text err 'no such file or folder'

expect_exit 0 "$PROGRAM" --help
expect_text out usage
