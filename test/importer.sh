#!/bin/sh
# Adds the package to a new project, as README.md says to, and uses it from there. Some mistakes,
# such as an import that starts at the project's root, only show once the package is in deps/.
set -eu

package=$PWD
scratch=$(mktemp -d)
trap 'rm -rf "$scratch"' EXIT

stet new "$scratch/importer" tool empty
cd "$scratch/importer"
stet add "$package" local/timebase

# README.md's example, just as it's written. Without the grep, finding no example would pass.
awk '/^```/ { inside = ($0 == "```stet"); next } inside' "$package/README.md" > src/readme.tests
grep -q '^test ' src/readme.tests

# The demo and the tests of the public calls, with the import that a user would write.
for file in "$package"/demo/main.* "$package"/tests/*.tests; do
  sed 's|^import timebase|import local/timebase|' "$file" > "src/${file##*/}"
done

stet test

# The package's claims have to be enough for a user's own.
cat > src/deadline.stet <<'STET'
import local/timebase { Instant, Span }

pub fn ends_by(span: Span, deadline: Instant) -> Bool {
  claim if result { span.start.value().at_most(deadline.value()) }

  not deadline.is_before(span.end)
}
STET
stet prove src/deadline.stet
