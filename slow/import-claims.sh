#!/bin/sh
# Adds the package to a new program whose own claims rely on it. That program proves the package's
# claims again, and may fail to even though they pass here.
set -e
package=$PWD
program=$(mktemp -d)
trap 'rm -rf "$program"' EXIT
cd "$program"
echo 'stet 2' > package.stet
cat > main.stet <<'END'
import console/arbiter { Outcome, Plan, Problem, Schedule }

fn dealt(plan: Plan) -> Schedule fails Problem {
  claim if succeeds { result.chart.size() == plan.lines * plan.line_slots }

  arbiter.deal(plan)
}

fn played(plan: Plan) -> Outcome fails Problem {
  claim if succeeds { result.video.size == plan.video.size }

  arbiter.run(plan, List.filled(64, u8(0)))
}

fn main() {
  plan = Plan { line_slots: 4, lines: 2 }
  Console.print("{dealt(plan).chart.size()} {played(plan).video.size}")
}
END
stet add "$package" console/arbiter
stet prove --thorough
