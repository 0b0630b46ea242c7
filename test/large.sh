#!/bin/sh
# Runs the built program on years of log in five layouts, and on a few extreme logs. The expected
# output is written by awk, from the same made-up requests. LINES_PER_ERA sets the size.
set -eu
era=${LINES_PER_ERA:-100000}

cat > layouts <<'END'
LogFormat "%h %l %u %t \"%r\" %>s %b" common
LogFormat "%h %l %u %t \"%r\" %>s %b \"%{User-Agent}i\" \"%{Referer}i\"" swapped
LogFormat "%h %l %u %t \"%r\" %>s %b \"%{Referer}i\" \"%{User-Agent}i\"" combined
LogFormat "%{%FT%T%z}t\t%h\t%>s\t%r\t%{User-Agent}i" tabs
LogFormat "%v:%p %h %l %u %t \"%r\" %>s %b \"%{Referer}i\" \"%{User-Agent}i\"" vhost
END

awk -v era="$era" 'BEGIN {
  for (n = 0; n < 5 * era; n++) {
    if (n % 1000 == 500) { print "torn " n > "log"; print (n + 1) "\ttorn " n > "rejects"; continue }
    layout = int(n / era)
    host = "10.0." n % 251 "." n % 241
    clock = sprintf("%02d:%02d:%02d", n / 3600 % 24, n / 60 % 60, n % 60)
    request = "GET /page/" n (n % 7 ? "" : "\\\" 500 \\\\") " HTTP/1.1"
    is_anonymous = n % 10 >= 3 && n % 10 <= 6
    referer = is_anonymous ? "-" : "https://example.org/" n
    agent = is_anonymous ? "-" : "Mozilla/5.0 (X11; \\\"Linux\\\") Gecko/20100101 Firefox/115.0"
    start = host " - - [05/Mar/" 2001 + layout ":" clock " +0100] \"" request "\" 200 "
    tail = " \"" referer "\" \"" agent "\""

    if (layout == 0) { line = start n; wanted = start n " \"-\" \"-\"" }
    if (layout == 1) { line = start n " \"" agent "\" \"" referer "\""; wanted = start n tail }
    if (layout == 2) { line = start n tail; wanted = line }
    if (layout == 3) {
      line = "2004-03-05T" clock "+0100\t" host "\t200\t" request "\t" agent
      wanted = start "- \"-\" \"" agent "\""
    }
    if (layout == 4) { line = "example.org:443 " start n tail; wanted = start n tail }
    print line > "log"
    print wanted > "uniform"
  }
}'

expect_exit() {
  expected=$1
  shift
  code=0
  "$PROGRAM" "$@" || code=$?
  [ "$code" = "$expected" ] || { echo "$*: expected exit code $expected, but got $code"; exit 1; }
}

expect_exit 1 layouts log years --to combined
cmp uniform years/uniform.log
cut -f1,3- years/rejects.log | cmp rejects -
first=1
for name in common swapped combined tabs vhost; do
  echo "lines $first-$((first + era - 1)): $name"
  first=$((first + era))
done > stretches
grep '^line' years/history.txt | diff stretches -

# Only swapped and combined fit each other's lines.
echo "  unforced: lines $((2 * era + 1))-$((3 * era)) would also fit swapped" > marks
grep '^  unforced' years/history.txt | diff marks -
printf '  uncertain: every line also fits %s\n' combined swapped > marks
grep '^  uncertain' years/history.txt | diff marks -

# What the program writes, it reads back unchanged.
expect_exit 0 layouts years/uniform.log again --to combined
cmp uniform again/uniform.log

# Every time is moved back eight hours, and moving them forward again gives the same log.
expect_exit 1 layouts log zoned --to combined --zone -0700
awk '{
  hour = substr($4, 14, 2) - 8
  day = hour < 0 ? 4 : 5
  $4 = sprintf("[%02d%s%02d%s", day, substr($4, 4, 10), (hour + 24) % 24, substr($4, 16))
  $5 = "-0700]"
  print
}' uniform | cmp - zoned/uniform.log
cmp years/rejects.log zoned/rejects.log
sed '$s/, [0-9,]* times moved$//' zoned/history.txt | cmp - years/history.txt
expect_exit 0 layouts zoned/uniform.log unzoned --to combined --zone +0100
cmp uniform unzoned/uniform.log

# The layout changes on every line, so the history is too long to wait in memory.
printf '%s\n' 'LogFormat "%h" one' 'LogFormat "%h %b" two' > short_layouts
awk 'BEGIN { for (n = 0; n < 150000; n++) print "a\nb 1" }' > mixed_log
expect_exit 0 short_layouts mixed_log mixed
[ "$(grep -c '^line' mixed/history.txt)" = 300000 ]

# One line of 20 MB that's rejected, and one that isn't.
head -c 20000000 /dev/zero | tr '\0' x > long_line
{ cat long_line; echo ' x'; cat long_line; echo ' 1'; } > long_log
expect_exit 1 short_layouts long_log long
{ cut -f3- long/rejects.log; cat long/uniform.log; } | cmp long_log -

# A list and a name of two million words each, and as many words that turn out not to be a name.
printf '%s\n' 'LogFormat "%v %{X-Forwarded-For}i %u %t" vhost' \
  'LogFormat "%{X-Forwarded-For}i %u %t" proxy' > spaced_layouts
words() { awk -v word="$1" 'BEGIN { for (n = 0; n < 2000000; n++) printf "%s", word }'; }
{ words '::1, '; printf '::1 '; words 'Jo '; echo 'Li [-]'; } > spaced_line
{ echo '::1 - [-]'; cat spaced_line; words 'Jo '; echo; } > spaced_log
expect_exit 1 spaced_layouts spaced_log spaced --to '%{X-Forwarded-For}i|%u|%t'
{ echo '::1|-|[-]'; words '::1, '; printf '::1|'; words 'Jo '; echo 'Li|[-]'; } |
  cmp - spaced/uniform.log
[ "$(cut -f1 spaced/rejects.log)" = 3 ]
grep -qx '  doubtful names: 1, first on line 2' spaced/history.txt

# A path of two million words, four million bytes that turn out not to be an address, and a long
# line that has to be read again for its empty user.
printf '%s\n' 'LogFormat "%h:%p \"%u\" \"%m %U%q %H\"" split' > request_layouts
request() { printf '::1:80 "%s" "GET /' "$1"; words "$2"; echo '?q HTTP/1.1"'; }
{ request '""' 'a '; words '1:'; echo '80 "-" "GET / HTTP/1.1"'; } > request_log
expect_exit 1 request_layouts request_log requests
request '' 'a\\x20' | cmp - requests/uniform.log
[ "$(cut -f1 requests/rejects.log)" = 2 ]

# A long log has its clients, times and requests worked out, and they give the same log back.
split='%{sec}t %a %m %U %q %H'
printf '%s\n' "LogFormat \"$split\" split" 'LogFormat "%h %t \"%r\"" whole' > derived_layouts
awk -v era="$era" 'BEGIN {
  for (n = 0; n < era; n++) {
    host = "10.0." n % 251 "." n % 241
    clock = sprintf("%02d:%02d:%02d", n % 86400 / 3600, n / 60 % 60, n % 60)
    query = n % 3 ? "?id=" n : ""
    print 1602288000 + n % 86400, host, "GET", "/100%/" n, query, "HTTP/1.1" > "split_log"
    request = "GET /100%25/" n query " HTTP/1.1"
    print host " [10/Oct/2020:" clock " +0000] \"" request "\"" > "whole_log"
  }
}'
expect_exit 0 derived_layouts split_log joined --derive
cmp whole_log joined/uniform.log
expect_exit 0 derived_layouts whole_log parted --to split --derive
cmp split_log parted/uniform.log

# The same for a path of six million bytes and a time with two million leading zeros.
huge() { printf '1602288000 ::1 GET /'; words 'a%b'; echo ' ? HTTP/2'; }
{ words 0; huge; } > huge_log
expect_exit 0 derived_layouts huge_log huge_joined --derive
expect_exit 0 derived_layouts huge_joined/uniform.log huge_parted --to split --derive
huge | cmp - huge_parted/uniform.log

# A duration of two million digits.
echo 'LogFormat "%D" micros' > duration_layouts
{ words 7; echo 999999; } > duration_log
expect_exit 0 duration_layouts duration_log durations --to '%T' --derive
{ words 7; echo; } | cmp - durations/uniform.log
