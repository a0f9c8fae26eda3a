#!/bin/sh
set -e
# Runs the built program on a round far larger than any real one: 100,000 investors, a lead and a
# group of 50,000 members, and then with a maximum, and with 100,000 convertibles.

awk 'BEGIN {
  print "{\"shares_outstanding\": 900000000, \"shares_offered\": 300000000,"
  print " \"price\": 1.234567, \"investors\": ["
  printf "{\"name\": \"Club\", \"role\": {\"newcomer\": {\"minimum_check\": 1000000}},"
  print " \"request\": {\"members\": ["
  for (n = 0; n < 50000; n++) {
    printf "%s{\"name\": \"Member %d\", \"commitment\": %d}\n", (n ? "," : ""), n, 100 + n % 977
  }
  print "]}},"
  for (n = 0; n < 50000; n++) {
    printf "{\"name\": \"Holder %d\", \"request\": {\"amount\": %d},", n, n * 7 % 5003
    printf " \"role\": {\"existing\": {\"shares\": %d, \"right\": \"over_allotment\"}}},\n", 1 + n % 9973
    printf "{\"name\": \"Newcomer %d\", \"request\": {\"amount\": %d},", n, 5000 + n % 1009
    printf " \"role\": {\"newcomer\": {\"minimum_check\": %d}}},\n", n % 3001
  }
  print "{\"name\": \"Lead\", \"request\": {\"amount\": 200000000},"
  print " \"role\": {\"lead\": {\"minimum_stake\": 10}}}]}"
}' > round.json

"$PROGRAM" round.json > report
grep -Eq '^Total +[0-9,]+ +300,000,000 ' report

# The investors' shares add up to the round, and the members' to their group's, which is first.
"$PROGRAM" --json - < round.json > outcome.json
awk '
  /^  "/                 { field = $1 }
  field !~ /allocations/ { next }
  /^      "shares":/     { sold += $2; if (investors++ == 0) group = $2 + 0 }
  /^          "shares":/ { portions += $2 }
  END { exit !(investors == 100002 && sold == 300000000 && group > 0 && portions == group) }
' outcome.json

# In a smaller round the lead takes what rights leave, so everyone with a minimum is passed over: the
# group, and all but 17 of the 50,000 newcomers.
sed 's/"shares_offered": 300000000/"shares_offered": 100000000/' round.json > small.json
code=0
"$PROGRAM" small.json > report || code=$?
[ "$code" = 3 ]
[ "$(grep -c ' for their minimum, with 0 left at their turn\.$' report)" = 49984 ]

# Every newcomer asks for over 4,000 shares, so a maximum of 2,000 holds back all 50,000 and the
# group. It shuts out the group, and the 8,496 newcomers whose minimums are over 2,469.13.
sed 's/"shares_offered"/"maximum_shares": 2000, &/' round.json > limited.json
"$PROGRAM" limited.json > report
[ "$(grep -Ec '^- (Newcomer|Club)[ 0-9]* asks for ' report)" = 50001 ]
[ "$(grep -c ' needs more than that maximum\.$' report)" = 8497 ]

# Every holder who gets more than that maximum is listed.
"$PROGRAM" --json limited.json > outcome.json
above=$(grep -Ec '^- Holder [0-9]+ gets [0-9,]+ shares\.$' report)
awk -v listed="$above" '
  /^  "/                                      { field = $1 }
  /^      "name":/                            { name = $2 }
  field ~ /allocations/ && /^      "shares":/ { above += name ~ /Holder/ && $2 + 0 > 2000 }
  END { exit !(above > 0 && above == listed) }
' outcome.json

# Half of the convertibles are the holders', under look-alike names, and the others are shared by
# 25,000 more people. Their post-money caps take nearly 90% of the company, where the capitalization
# takes longest to settle.
{
  awk 'BEGIN {
    print "{\"convertibles\": ["
    for (n = 0; n < 100000; n++) {
      name = n % 2 ? "Backer " (n % 50000) : "HOL\\u00adDER\\u00a0 " (n / 2)
      printf "%s{\"name\": \"%s\", \"amount\": %d,", (n ? "," : ""), name, 100 + n % 1000
      print " \"discount\": 20, \"cap\": {\"post_money\": 67000000}}"
    }
    print "],"
  }'
  sed '1s/^{//' round.json
} > converting.json

# The lead's stake is now more than the round. Every share is still counted once.
code=0
"$PROGRAM" --json converting.json > outcome.json || code=$?
[ "$code" = 3 ]
awk '
  /^  "/                                           { field = $1 }
  /^  "capitalization":/                           { capitalization = $2 + 0 }
  field ~ /conversions/ && /"shares":/             { converted += $2; conversions++ }
  field ~ /ownership|other_holders/ && /"shares":/ { owned += $2; lines++ }
  END {
    exit !(conversions == 100000 && capitalization == 900000000 + converted \
      && capitalization > 8000000000 && lines == 125003 && owned == capitalization + 300000000)
  }
' outcome.json

# Output that can't be written isn't a success.
if [ -c /dev/full ]; then
  code=0
  "$PROGRAM" round.json > /dev/full 2> errors || code=$?
  [ "$code" = 4 ]
fi
