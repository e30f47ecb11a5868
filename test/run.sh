#!/bin/sh
# Tests the output and exit codes of the built program, $PROGRAM. It runs in an empty folder.
set -eu

# Runs a command, saves what it prints in the files out and err, and checks its exit code.
expect_exit() {
  expected_code=$1
  shift
  code=0
  "$@" > out 2> err || code=$?
  if [ "$code" != "$expected_code" ]; then
    echo "$*: expected exit code $expected_code, but got $code: $(cat err)"
    exit 1
  fi
}

expect_text() {
  grep -qF -- "$2" "$1" || { echo "expected '$2' in $1, but got: $(cat "$1")"; exit 1; }
}

printf 'part Flute\nF#5:2 Gb5:2\n\npart Oboe\nF#4:2 Gb4:2\n' > duet.score
expect_exit 0 "$PROGRAM" pack duet.score duet.odp
expect_exit 0 "$PROGRAM" unpack duet.odp
cmp duet.score out

ln -s duet.score link
expect_exit 2 "$PROGRAM" pack duet.score link
expect_text err 'would overwrite the input'

# Nor does a command print into its input.
cp duet.odp kept.odp
expect_exit 2 sh -c '"$0" list duet.odp >> duet.odp' "$PROGRAM"
expect_exit 2 sh -c '"$0" unpack duet.odp 1<> duet.odp' "$PROGRAM"
expect_exit 2 sh -c '"$0" pack emptied.score duet.odp > emptied.score' "$PROGRAM"
expect_text err 'would overwrite the input'
cmp duet.odp kept.odp

# Nor does its refusal.
expect_exit 2 sh -c '"$0" list duet.odp >> duet.odp 2>&1' "$PROGRAM"
cmp duet.odp kept.odp

# Wherever a command's streams go, and whether or not it has something to complain of, it leaves
# its input as the shell left it, and saves nothing.
for command in 'pack input duet.odp' 'unpack input' 'unpack input -o duet.odp' \
    'unpack input -o input' 'extract input Flute' 'extract input Tuba' 'list input' \
    'partners input' 'partners input Tuba' 'partners input --least 0' 'partners input --bars 0' \
    'extract input Flute --up M2' 'extract input Flute --up P3' 'extract input Flute --up P29' \
    'extract input Flute --up M2 --down M2'; do
  for streams in '> input' '>> input' '1<> input' '2> input' '2>> input' '2<> input' \
      '> input 2>&1' '>> input 2>&1'; do
    for original in duet.score duet.odp; do
      cp $original input
      sh -c ": $streams"
      cp input expected
      expect_exit 2 sh -c "\"\$0\" $command $streams" "$PROGRAM"
      cmp input expected
      cmp duet.odp kept.odp
    done
  done
done

# A device can be both, as a terminal is.
expect_exit 1 sh -c '"$0" pack /dev/stdin empty.odp < /dev/null > /dev/null 2>&1' "$PROGRAM"

# If the command before it in a pipe fails, pack keeps the old file.
expect_exit 1 sh -c '"$0" extract duet.odp Flute --up P36 | "$0" pack /dev/stdin duet.odp' "$PROGRAM"
expect_text err 'no parts'
cmp duet.odp kept.odp

# The list goes to standard output, so the packed file can't.
expect_exit 2 "$PROGRAM" pack duet.score /dev/stdout
test ! -s out

cat duet.score | "$PROGRAM" pack /dev/stdin piped.odp > out
cmp duet.odp piped.odp
expect_exit 2 "$PROGRAM" pack /dev/stdin duet.score < duet.score

# The refusal to use standard output comes before the one to replace another kind of file.
echo 'my notes' > notes
cp notes kept.notes
expect_exit 2 sh -c '"$0" pack duet.score notes >> notes' "$PROGRAM"
expect_text err "can't go to standard output"

# A link is judged by the file that it leads to, whether that's notes, missing or a packed score.
ln -s notes notes.odp
expect_exit 2 "$PROGRAM" pack duet.score notes.odp
expect_text err "notes.odp: it isn't a packed score"
cmp notes kept.notes
ln -s linked.odp link.odp
echo 'part Tacet' > tacet.score
expect_exit 0 "$PROGRAM" pack tacet.score link.odp
expect_exit 0 "$PROGRAM" pack duet.score link.odp
cmp duet.odp linked.odp

# Nothing is read from a folder, a device or a pipe, or from an empty file that's only open to write.
mkdir folder
expect_exit 3 "$PROGRAM" pack duet.score folder
expect_text err "it's a folder"
expect_exit 0 "$PROGRAM" pack duet.score /dev/null
mkfifo pipe
timeout 60 cat pipe > from_pipe.odp &
expect_exit 0 timeout 60 "$PROGRAM" pack duet.score pipe
wait
cmp duet.odp from_pipe.odp
expect_exit 0 "$PROGRAM" pack duet.score /dev/fd/3 3> opened.odp
cmp duet.odp opened.odp

# Saving through standard error would add to the old file, so that's refused.
for name in /dev/stderr /dev/fd/2; do
  expect_exit 2 sh -c '"$0" pack tacet.score "$1" 2>> duet.odp' "$PROGRAM" $name
  cmp duet.odp kept.odp
done

# It can still save that way to a pipe or an empty file, and to a file that it's given by name.
"$PROGRAM" pack duet.score /dev/stderr 2>&1 > out | cmp - duet.odp
"$PROGRAM" pack duet.score /dev/stderr > out 2> old
cmp old duet.odp
"$PROGRAM" pack tacet.score old > out 2>> old
"$PROGRAM" unpack old | cmp - tacet.score

# However the place to save is named, and whichever streams are open on it, pack either succeeds and
# leaves just the new file, or fails and leaves the old one.
expect_exit 0 "$PROGRAM" pack tacet.score tacet.odp
: > nothing
ln -s old to_old
ln -s /dev/stderr to_stderr
ln -s to_stderr to_link
ln -s /dev/fd descriptors
expect_old_or_new() {
  for streams in "$2> old" "$2>> old" "$2<> old" "$2>> old 2>&$2" "$2<> old 2>&$2"; do
    for original in duet.odp nothing; do
      cp $original old
      sh -c ": $streams"
      cp old expected
      if sh -c "\"\$0\" pack tacet.score $1 $streams" "$PROGRAM" > out 2> err; then
        cp tacet.odp expected
      fi
      cmp -s old expected || { echo "pack tacet.score $1 $streams spoiled $original"; exit 1; }
    done
  done
}
for descriptor in 0 1 2 3; do
  for name in old to_old /dev/fd/$descriptor descriptors/$descriptor; do
    expect_old_or_new $name $descriptor
  done
done
expect_old_or_new /dev/stdin 0
expect_old_or_new /dev/stdout 1
for name in /dev/stderr /dev/./stderr to_stderr to_link; do expect_old_or_new $name 2; done

# A refusal isn't printed into the file that pack was to replace.
expect_exit 2 sh -c '"$0" pack duet.score notes 2>> notes' "$PROGRAM"
cmp notes kept.notes

# That holds for every refusal, wherever the streams go, and the exit code is the usual one.
echo 'H4:4' > bad.score
expect_kept() {
  for streams in '2> old' '2>> old' '2<> old' '>> old' '1<> old' '> old 2>&1' '>> old 2>&1'; do
    cp "$3" old
    sh -c ": $streams"
    cp old expected
    case $streams in 2*) usual_code=$1 ;; *) usual_code=2 ;; esac
    expect_exit "$usual_code" sh -c "\"\$0\" pack $2 old $streams" "$PROGRAM"
    cmp old expected
  done
}
expect_kept 1 bad.score duet.odp
expect_kept 1 /dev/null duet.odp
expect_kept 2 missing.score duet.odp
expect_kept 2 missing.score notes

# If the list can't be printed after the save, that message is kept out of the old file too.
cp duet.odp old
exec 4< old
expect_exit 3 sh -c '"$0" pack tacet.score old > /dev/full 2>> old' "$PROGRAM"
cmp old tacet.odp
cmp - duet.odp <&4
exec 4<&-

# A refusal to transpose isn't printed into the file that -o names.
printf 'part Piccolo\nC8:1\n' > high.score
expect_exit 0 "$PROGRAM" pack high.score high.odp
for options in '--up P3' '--up M2 --down M2' '--up P15'; do
  expect_exit 2 sh -c "\"\$0\" extract high.odp Piccolo $options -o notes 2>> notes" "$PROGRAM"
  cmp notes kept.notes
done

expect_exit 2 "$PROGRAM" unpack missing
expect_text err 'no such file or folder'

expect_exit 0 "$PROGRAM" --help
expect_text out usage
