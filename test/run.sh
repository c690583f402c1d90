#!/bin/sh
# Tests the output and exit codes of the built program, $PROGRAM. It runs in an empty folder.
set -eu

# Runs a command, saves what it prints in the files out and err, and checks its exit code.
expect_exit() {
  expected_code=$1
  shift
  code=0
  "$@" > out 2> err || code=$?
  if [ "$code" != "$expected_code" ]; then
    echo "$*: expected exit code $expected_code, but got $code: $(cat err)"
    exit 1
  fi
}

expect_text() {
  grep -qF -- "$2" "$1" || { echo "expected '$2' in $1, but got: $(tail "$1")"; exit 1; }
}

printf '16 partners balance and swing\n16 hey\n16 chain\n16 chain\n' > stuck
printf '32 hey\n32 pass through\n' > sound

expect_exit 0 "$PROGRAM" sound
expect_text out 'everyone progresses'

expect_exit 1 "$PROGRAM" stuck
expect_text out 'fails to progress'

expect_exit 2 "$PROGRAM" missing
expect_text err 'no such file or folder'

# The card survives, however it's read and whichever of its names is given to --out.
cp sound card
ln -s card soft
ln card hard
for name in card ./card soft hard; do
  for reading in '"$0" card' '"$0" soft' '"$0" hard' '< card "$0" -' 'cat card | "$0" -' \
    '< card "$0" /dev/stdin' 'cat card | "$0" /dev/stdin'; do
    expect_exit 2 sh -c "$reading --out $name" "$PROGRAM"
    case $reading in
      *' -' | cat*) expect_text err "would overwrite \"$name\", which doesn't begin with <svg" ;;
      *) expect_text err 'would overwrite the dance' ;;
    esac
    cmp sound "$name"
  done
done

# So does a card that isn't the one being read, or that's changed on its way in.
for name in card ./card soft hard '/dev/stdout >> card' '/dev/fd/3 3>> card'; do
  for reading in '"$0" stuck' '< stuck "$0" -' 'sed s/hey/star\ left/ card | "$0" -'; do
    expect_exit 2 sh -c "$reading --out $name" "$PROGRAM"
    expect_text err '--out would overwrite'
    cmp sound card
    [ ! -s out ]
  done
done

# An empty file or an SVG is replaced through a link, and pipes and devices are written.
: > drawing
ln -s drawing to_drawing
for couples in 4 5; do
  expect_exit 0 "$PROGRAM" sound --couples $couples --out to_drawing
  expect_text drawing ">$couples couples"
done
[ -L to_drawing ]
expect_exit 0 "$PROGRAM" sound --couples 4 --out /dev/null
expect_exit 0 sh -c '"$0" sound --couples 4 --out /dev/stdout | cat' "$PROGRAM"
expect_text out '<svg '

# A hall of 101 couples dances until everyone has met, and the picture is well-formed XML.
printf 'title: Tom & Jerry <3\n' | cat - sound > titled
expect_exit 0 "$PROGRAM" titled --couples 101
expect_text out 'Robin 101 met 101 dancers'
expect_exit 0 "$PROGRAM" titled --out dance.svg
printf '3 hey\n61 pass through\n' > rushed
expect_exit 1 "$PROGRAM" rushed --out rushed.svg

# In a hall of 101 couples, the ones and the twos dance different figures at once.
printf '32 ones swing while twos do-si-do\n32 pass through along\n' > at_once
expect_exit 0 "$PROGRAM" at_once --couples 101
expect_text out 'time 50: Robin 1 (swing), Robin 100 (pass through)'
expect_text out 'time 51: Robin 2 (do-si-do), Robin 3 (pass through)'

# In a mixer for 101 couples, each robin meets every lark before first partners are back.
printf 'formation: mixer\n48 grand right and left 32 to new partners\n16 partners promenade\n' > mixer
expect_exit 1 "$PROGRAM" mixer --couples 101
expect_text out 'Robin 101 met 101 dancers'
expect_text out 'back together after 101 times through'
expect_text out 'is rushed: it needs at least 64 beats'
expect_exit 1 "$PROGRAM" mixer --couples 40 --out mixer.svg

python3 - <<'PYTHON'
import xml.etree.ElementTree as xml

svg = xml.parse("dance.svg").getroot()
assert svg.find("{*}title").text == "Tom & Jerry <3"
assert len(svg.findall(".//{*}animateTransform[@type='translate']")) == 30

mixer = xml.parse("mixer.svg").getroot()
assert len(mixer.findall(".//{*}animateTransform[@type='translate']")) == 80

# A browser ignores an animation whose times are out of order, or don't match its values.
rushed = xml.parse("rushed.svg").getroot()
for animation in [each for root in (svg, rushed, mixer) for each in root.findall(".//*[@keyTimes]")]:
    times = [float(time) for time in animation.get("keyTimes").split(";")]
    assert times == sorted(times) and times[0] == 0 and times[-1] <= 1
    assert times[-1] == 1 or animation.get("calcMode") == "discrete"
    assert len(times) == len(animation.get("values").split(";"))
PYTHON
