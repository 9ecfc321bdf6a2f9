#!/bin/sh
# Runs the built program, $PROGRAM, on files far larger than any real marina's.
set -e

# marina PONTOONS FINGERS CABLE: each finger has one berth, and one socket that's 6m from it.
marina() {
  awk -v pontoons="$1" -v fingers="$2" -v cable="$3" 'BEGIN {
    for (p = 0; p < pontoons; p++) {
      printf "pontoon A%d length %dm {\n", p, fingers * 30
      for (f = 0; f < fingers; f++) {
        id = p "-" f
        printf "finger F%s at %dm length 12m {\n", id, f * 30
        printf "pedestal P%s at 2m { socket S%s 16A }\n", id, id
        printf "berth B%s at 8m cable %s accepts 16A }\n", id, cable
      }
      print "}"
    }
  }'
}

# expect_end CODE LINE: checks the exit code and the last line for the layout on standard input.
expect_end() {
  code=0
  "$PROGRAM" - > out 2>&1 || code=$?
  if [ "$code" != "$1" ] || [ "$(tail -n 1 out)" != "$2" ]; then
    echo "expected $1 and '$2', but got $code and '$(tail -n 1 out)'"
    exit 1
  fi
}

marina 1000 100 6m | tr '\n' ' ' | expect_end 0 'PASS: 100,000 berths checked, 0 failed'
marina 1 5000 5m | expect_end 1 'FAIL: 5,000 berths checked, 5,000 failed'

marina 1 300 9999m | expect_end 1 'FAIL: 300 berths checked, 300 failed'
[ "$(grep -c '^  candidate: ' out)" = 90000 ]

awk 'BEGIN {
  print "pontoon A length 1m {"
  for (i = 0; i < 100000; i++) print "finger F at 0m length 1m {"
}' | expect_end 2 '-:3:1: a finger belongs in a pontoon, but this one is in finger F, open since line 2'

# crowd BERTHS SOCKETS: every berth reaches every socket, and they all want the same ones.
crowd() {
  awk -v berths="$1" -v sockets="$2" 'BEGIN {
    print "pontoon A length 9999m {"
    for (s = 0; s < sockets; s++) printf "pedestal P%d at %dm { socket S%d 16A }\n", s, 5000 + s, s
    for (b = 0; b < berths; b++) printf "berth B%d at %dm cable 9999m accepts 16A\n", b, b
    print "}"
  }'
}

crowd 500 500 | timeout 10 "$PROGRAM" --assign - > assigned
expect_end 0 'PASS: 500 berths checked, 0 failed' < assigned

# The berths that are left out are the farthest.
crowd 500 498 | "$PROGRAM" --assign - > assigned 2> failing || [ $? = 1 ]
[ "$(cat failing)" = "$(printf 'berth B%d still fails\n' 0 1)" ]

# Each of 500 sockets has its own amperage. Berth n lists them all, starting from socket n's.
awk 'BEGIN {
  print "pontoon A length 9999m {"
  for (s = 0; s < 500; s++) printf "pedestal P%d at %dm { socket S%d %dA }\n", s, 500 - s, s, s + 1
  for (b = 0; b < 500; b++) {
    printf "berth B%d at %dm cable 9999m accepts %dA", b, b, b + 1
    for (s = 1; s < 500; s++) printf ", %dA", (b + s) % 500 + 1
    print ""
  }
  print "}"
}' > choosy
timeout 10 "$PROGRAM" --assign choosy > assigned
[ "$(grep -c 'socket S\([0-9]*\) [0-9]*A for B\1 ' assigned)" = 500 ]

# They all list the amperages in the same order, so all but one have to give way.
sed "s/accepts .*/accepts $(seq -s 'A, ' 500)A/" choosy | timeout 10 "$PROGRAM" --assign - > assigned
expect_end 0 'PASS: 500 berths checked, 0 failed' < assigned

marina 200 100 50m | "$PROGRAM" --assign - | expect_end 0 'PASS: 20,000 berths checked, 0 failed'

# Each finger gains a second berth, which shares its socket and would rather have 32A.
marina 200 100 6m | sed 's/^berth B\(.*\)16A }/berth C\1 32A, 16A &/' > doubled
expect_end 0 'PASS: 40,000 berths checked, 0 failed, 20,000 sockets shared' < doubled
"$PROGRAM" --assign doubled > assigned 2> notices || [ $? = 1 ]
[ "$(grep -c '^berth C.* gets 16A, not 32A$' notices)" = 20000 ]
[ "$(grep -c '^berth B.* now fails$' notices)" = 20000 ]

# Every berth's reservation is of the wrong amperage, and it reaches every other socket.
crowd 2000 2000 | sed 's/socket S\([0-9]*\) 16A/& socket R\1 63A for B\1/' |
  expect_end 1 'FAIL: 2,000 berths checked, 2,000 failed'
[ "$(grep -c '^  unreserved in reach: S0 ' out)" = 2000 ]
