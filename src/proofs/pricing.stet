// Why the covered repair has the whole repair's betterment.
part of pricing

proof fn covered_parts_have_the_same_betterment(plan: Plan, parts: Parts) {
  claim betterment_cents(plan.covered(), parts.covered(plan)) == betterment_cents(plan, parts)
}
