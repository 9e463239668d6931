// Compares the brief plan with the full one.
part of report

// Every line of the brief plan is a line of the full plan, in the same order.
pub proof fn brief_is_an_excerpt(job: Job, plan: Plan) {
  claim if lines(job, plan, true) returns brief and lines(job, plan, false) returns full {
    is_excerpt(brief, full)
  }

  if lines(job, plan, true) returns brief and lines(job, plan, false) returns full {
    top = heading(job, plan.entered) + ["", "AS ENTERED: {verdict(plan.entered)}"]
    middle: [Text] = ["", "PROPOSED: {verdict(plan.proposed)}", search_outcome(job, plan)]
    bottom = splits_and_stops(plan)
      + ["", "PROPOSED TRAIN, from front to rear"]
      + consist(job, plan.proposal)

    stalls = brief_under_verdict(plan.entered)
    found = full_under_verdict(job.line, plan.entered)
    is_unchanged = plan.proposal.blocks == job.blocks
    new_stalls = if is_unchanged { [] } else { brief_under_verdict(plan.proposed) }
    new_found = if is_unchanged { [] } else { full_under_verdict(job.line, plan.proposed) }

    // The two differ only in what's under the verdicts.
    prove brief == top + stalls + middle + new_stalls + bottom
    prove full == top + found + middle + new_found + bottom

    // Each of the five parts is an excerpt of its counterpart, so join them one at a time.
    excerpts.of_itself(top)
    excerpts.of_itself(middle)  // The proposal's verdict and its sentence are in both.
    excerpts.of_itself(bottom)
    excerpts.joined(top, top, stalls, found)
    excerpts.joined(top + stalls, top + found, middle, middle)
    excerpts.joined(top + stalls + middle, top + found + middle, new_stalls, new_found)
    excerpts.joined(
      top + stalls + middle + new_stalls,
      top + found + middle + new_found,
      bottom,
      bottom,
    )
  }
}
