#!/bin/sh
# Runs the README's second example several times in one folder, and checks which run is shown by
# investigating.
set -eu
. test/example.sh

# Each way for a run to end has a build of its own, and a file with what investigating should show.
build() {
  sed "$2" example > src/main.stet
  stet build src/main.stet --dev -o "$1"
}

build crash ''
cat > crash.shown <<'END'
0 bytes were ignored.
After move 1000, the dial was at 8.
Move 1001 had the input [13] and the draws [4].
the dial jammed
END

build normal 's/in 1..=1001 {/in 1..=10 {/'
echo "There's nothing to investigate." > nothing.shown

# This one waits to be killed after move 20.
build killed '/^  for move in/a\    if move == 21 {\n      Log.line("waiting")\n      _ = Timer.sleep(60s)\n    }\n'
printf '0 bytes were ignored.\nAfter move 20, the dial was at 164.\n' > killed.shown

play() {
  case $1 in
    normal) "$project/normal" play ;;
    crash) if "$project/crash" play 2> logged; then exit 1; fi ;;
    killed)
      : > logged
      "$project/killed" play 2> logged &
      until grep -q waiting logged; do kill -0 $!; sleep 0.01; done
      kill -9 $!
      wait $! 2> /dev/null || test $? -eq 137
      ;;
  esac
}

expect_shown() {
  if ! "$project/crash" > shown 2> logged; then
    { grep -o 'the dial jammed' logged || echo 'It failed in some other way.'; } >> shown
  fi

  diff "$project/$1.shown" shown || { echo "Wrong run in ${PWD#"$project"/}."; exit 1; }
}

# Tries every order of up to $1 more runs. $2 is the latest so far that didn't end normally.
try_every_order() {
  expect_shown "$2"
  if [ "$1" -eq 0 ]; then return; fi
  for ending in normal crash killed; do
    (
      mkdir "$ending"
      for file in *.journal; do if [ -e "$file" ]; then cp "$file" "$ending"; fi; done
      cd "$ending"
      play "$ending"
      if [ "$ending" = normal ]; then latest=$2; else latest=$ending; fi
      try_every_order $(($1 - 1)) "$latest"
    )
  done
}

mkdir orders
(cd orders; try_every_order 4 nothing)

# A crash outlasts three normal runs in one folder, and a later kill takes its place.
mkdir runs
cd runs
play crash
expect_shown crash
for _ in 1 2 3; do
  play normal
  expect_shown crash
done

play killed
expect_shown killed
