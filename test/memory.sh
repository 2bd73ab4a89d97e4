#!/bin/sh
# Measures what a page costs the built program, $PROGRAM. It compares the peak memory of two runs
# that differ only in their number of pages, so that the runtime's own needs cancel out.
set -eu

if ! env time -f %M -o probe true 2> /dev/null; then
  echo "this needs GNU time" > "$SKIP_FILE"
  exit 0
fi

# Two tasks scan every page, so that no bookkeeping is left untouched, and some pages move. The
# arguments are the number of pages, and their lifetime.
peak_kib() {
  cat > scenario <<END
ticks $ticks
node a cores 1 pages $1 distances 80 200
node b cores 1 pages $1 distances 200 80
region data pages $1 $2 on a b
task t on a
  touch data $1 scan
task u on b
  touch data $1 scan
END
  env time -f %M -o peak "$PROGRAM" scenario > out
  grep -qE '^page moves +[1-9]' out
  cat peak
}

fewer=$((1 << 23))
more=$((1 << 26))
check() {
  small=$(peak_kib $fewer "$1")
  large=$(peak_kib $more "$1")
  hundredths=$(((large - small) * 1024 * 100 / (more - fewer)))
  echo "a page takes $hundredths hundredths of a byte"

  # The margin is 7 MiB, for memory that the system hands out in large pieces. Less than a byte would
  # mean that the measurement had missed the page table.
  test $hundredths -ge 100
  test $hundredths -le 412
}

ticks=2
check ""

# Pages that come and go take no more, though each machine has to place them for itself.
ticks=4
check "from 2 to 3"
