# Checks that the scripts share. This has no #!, so that it isn't run as a script itself.

# Checks that, in the timeline in the file out, each of $2 stations confirms the same $1 tickets, in
# the same order and with the same details. It leaves those in confirmed.1, one to a line.
expect_confirmed_alike() {
  for station in $(seq "$2"); do
    grep -F "station $station confirms" out | cut -d '#' -f 2 | sed 's/POUR: //; s/ (saved.*//' \
      > "confirmed.$station"
    cmp confirmed.1 "confirmed.$station"
  done
  [ "$(wc -l < confirmed.1)" -eq "$1" ]
}
