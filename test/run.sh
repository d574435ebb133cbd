#!/bin/sh
# Tests the output and exit codes of the built program, $PROGRAM. It runs in an empty folder.
set -eu

# Runs a command, saves what it prints in the files out and err, and checks its exit code.
expect_exit() {
  expected_code=$1
  shift
  code=0
  "$@" > out 2> err || code=$?
  if [ "$code" != "$expected_code" ]; then
    echo "$*: expected exit code $expected_code, but got $code: $(cat err)"
    exit 1
  fi
}

expect_text() {
  grep -qF -- "$2" "$1" || { echo "expected '$2' in $1, but got: $(cat "$1")"; exit 1; }
}

cat > in <<'END'
url,timestamp,status,location
http://a.org/old,2001-02-03,301,/new
http://a.org/new,2004-02-03,200,
END
expect_exit 0 "$PROGRAM" in --on 2005-01-01 --list -o saved
expect_text saved 'http://a.org/old,page,http://a.org/new'

# The limits in package.stet have to let it read every file that's named.
printf 'url,timestamp,status,location\nhttp://a.org/new,2004-02-04,404,\n' > 'and more'
expect_exit 0 "$PROGRAM" in --on 2005-01-01 'and more' --list
expect_text out 'http://a.org/old,dead end,http://a.org/new'

# The shell opens the captures here, so the command never sees their name.
expect_exit 2 "$PROGRAM" - --on 2005-01-01 -o in < in
expect_text in 'url,timestamp,status,location'

gzip -c in > in.gz
cp in.gz before.gz
gzip -dc in.gz | expect_exit 2 "$PROGRAM" - --on 2005-01-01 -o in.gz
expect_text err overwrite
cmp in.gz before.gz

# Pipes and devices are written, and a standard stream is added to, wherever it leads.
expect_exit 0 "$PROGRAM" in --on 2005-01-01 -o /dev/null
mkfifo pipe
timeout 20 cat pipe > piped &
expect_exit 0 "$PROGRAM" in --on 2005-01-01 --list -o pipe
wait
cmp piped saved
for stream in /dev/stdout /dev/stderr /dev/fd/1 /dev/fd/2; do
  echo earlier > log
  "$PROGRAM" in --on 2005-01-01 --list -o $stream >> log 2>&1
  (echo earlier; cat saved) | cmp - log
done

expect_exit 2 "$PROGRAM" missing --on 2005-01-01
expect_text err 'no such file or folder'

expect_exit 0 "$PROGRAM" --help
expect_text out usage
expect_text out '--error-page URL'
