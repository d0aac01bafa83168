#!/bin/sh
# Adds the package to a new project, as README.md says to, and uses it from there. Some mistakes,
# such as an import that starts at the project's root, only show once the package is in deps/.
set -eu

package=$PWD
scratch=$(mktemp -d)
trap 'rm -rf "$scratch"' EXIT

stet new "$scratch/importer" tool empty
cd "$scratch/importer"
stet add "$package" local/timebase

# Each program in README.md has to print the text that follows it. If there were none, the loop
# would run once with its pattern as the name, and fail.
awk '
  $0 == "```stet" { count++; file = "src/readme_" count ".stet"; next }
  $0 == "```text" { file = "src/readme_" count ".txt"; next }
  $0 == "```" { file = "" }
  file { print > file }
' "$package/README.md"

for program in src/readme_*.stet; do
  stet run "$program" > "$scratch/printed"
  diff "${program%.stet}.txt" "$scratch/printed"
done

# The demo and the tests of the public calls, with the import that a user would write.
for file in "$package"/demo/main.* "$package"/tests/*.tests; do
  sed 's|^import timebase|import local/timebase|' "$file" > "src/${file##*/}"
done

stet test

# The package's claims have to be enough for a user's own.
cat > src/deadline.stet <<'STET'
import local/timebase { Fraction, Instant, Playback, Side, Span, Stretch, Track }

pub fn ends_by(span: Span, deadline: Instant) -> Bool {
  claim if result { span.start.value().at_most(deadline.value()) }

  not deadline.is_before(span.end)
}

pub proof fn an_empty_track_is_silent(track: Track, time: Fraction, side: Side) {
  require track.clips.is_empty()
  claim every playback: Playback { track.plays(time, side) != some(playback) }
  claim every stretch: Stretch { not track.stretches(0).has(stretch) }
}
STET
stet prove src/deadline.stet
