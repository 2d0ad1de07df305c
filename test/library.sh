#!/bin/sh
# Adds the library to a new project, as a user would, and runs README.md's example and a longer
# one from there.
set -eu

library=$(cd "$(dirname "$0")/.." && pwd)
scratch=$(mktemp -d)
trap 'rm -rf "$scratch"' EXIT
cd "$scratch"

stet new . tool empty > /dev/null
stet add "$library" shop/supplements

# Prints the first or the second fenced block in README.md's section on the library.
readme_block() {
  awk -v block="$1" '
    /^## / { in_section = $0 == "## The library" }
    in_section && /^```/ { fences++; next }
    in_section && fences == 2 * block - 1' "$library/README.md"
}

readme_block 1 > src/main.stet
stet run > printed
readme_block 2 | diff - printed

cat > src/main.stet <<'END'
import shop/supplements {
  AgreedOperation, AllowedPart, ApprovedOperation, Change, Estimate, Listing, Operation, Part,
  PlanError, Policy, Rates, Repair, Tables,
}

fn main() {
  listing = Listing {
    operations: [
      Operation { id: "bumper", description: "Bumper", hours: 1.2 },
      Operation { id: "support", description: "Support", hours: 6, includes: ["bumper"] },
    ],
  }

  rates = Rates {
    body: 60, frame: 80, mechanical: 110, paint: 65,
    materials: 40, tax_percent: 8.25, restocking_percent: 15,
  }

  policy = Policy { deductible: 100, vehicle_value: 500, total_loss_percent: 75 }
  bumper = ApprovedOperation { id: "bumper", hours: 1.2, amount: 72 }
  var repair = Repair(Tables(listing), rates, policy, Estimate { operations: [bumper], total: 72 })

  supplement = repair.revise(Change { done: ["bumper"], add_operations: ["support"] })
  Console.print("insurer {supplement.split.insurer}, owner {supplement.split.owner}")
  Console.print("likely total loss: {supplement.to_date.total_loss is not none}")
  _ = repair.revise(Change { drop_operations: ["bumper"] }) catch PlanError(e) {
    Console.print("{e}")
  }

  answered = repair.revise(Change {
    add_parts: [Part { id: "rail", description: "Rail", price: 300 }],
    agree: [AgreedOperation { id: "support", hours: 7, amount: 420 }],
    allow_parts: [AllowedPart { id: "rail", price: 200 }],
  })
  Console.print("insurer {answered.split.insurer}, not covered {answered.split.not_covered}")
}
END

stet run > printed
diff - printed <<'END'
insurer 332.00, owner 28.00
likely total loss: true
operation bumper is finished, so it can't be dropped
insurer 276.50, not covered 108.25
END
