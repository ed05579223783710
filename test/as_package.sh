#!/bin/sh
# Adds this project to a new one as a package, and calls it from there, as the README says to.
set -eu
library=$(cd "$(dirname "$0")/.." && pwd)
scratch=$(mktemp -d)
trap 'rm -rf "$scratch"' EXIT

cd "$scratch"
stet new caller tool empty >/dev/null
cd caller
stet add "$library" forest/plots

cat >src/main.stet <<'STET'
import io
import forest/plots

fn main() {
  report = plots.decide(plots.parse(io.read_stdin()))
  for grant in report.grants {
    if not grant.is_provisional() {
      Console.print("{grant.study} is granted until {grant.years.last}")
    }
  }
}
STET

stet build src/main.stet --dev -o main
./main <"$library/examples/creek.json" >printed
diff - printed <<'TEXT'
pine fire is granted until 2029
oak gaps is granted until 2032
TEXT
