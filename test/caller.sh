#!/bin/sh
# Adds this library to a new project, as README.md says to, and plans a tube from there.
set -eu

library=$(cd "$(dirname "$0")/.." && pwd)
folder=$(mktemp -d)
trap 'rm -rf "$folder"' EXIT

cd "$folder"
stet new caller tool empty
cd caller
stet add "$library" lab/stability

cp "$library/examples/lab.json" "$library/examples/tubes.json" src/
cat > src/main.stet <<'END'
import time
import lab/stability { Schedule }

const lab_json: [u8] = embed "lab.json"
const tubes_json: [u8] = embed "tubes.json"

fn main() {
  noon = time.parse("2027-01-08T12:00:00+01:00") else panic("that's a timestamp")
  lab = stability.parse_lab(lab_json)
  rack = stability.parse_tubes(tubes_json, lab, noon)
  for finding in stability.plan_for(rack.tubes["A1"], Schedule(lab, noon)).findings {
    Console.print("{finding.share?.percent() else "none"} {finding.outlook.run()?.id else "none"}")
  }
}
END

printed=$(stet run src/main.stet)
[ "$printed" = "64.8% immuno-2" ] || { echo "expected '64.8% immuno-2', but got '$printed'"; exit 1; }
