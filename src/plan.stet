// Puts together all that the plan command works out.
import ./job { Job }
import ./journey { Journey }
import ./legs { cars_aboard }
import ./score { Score }
import ./search { Proposal }
import ./splits { HillsByLeg, extra_trips, hills_by_leg, takes_more_trips }
import ./survey
import ./switching { is_rearranged }
import ./train { Block }

pub data Plan {
  entered: Journey,
  proposal: Proposal,
  proposed: Journey,
  hills: HillsByLeg,
  saves_trips: Bool,  // The entered order is kept, because the best one takes more trips.
} where hills.size == proposed.surveys.size

pub fn Plan.new(job: Job) -> Plan {
  // The train that's judged on a leg is the locomotives, and then the proposed blocks, one after
  // another, without the cars that aren't aboard.
  claim every at, checked in result.proposed.surveys {
    checked.train.vehicles
      == job.locomotives.map(locomotive => locomotive.vehicle)
        + cars_aboard(result.proposal.blocks, job.legs()[at])
  }

  claim is_rearranged(result.proposal.blocks, job.blocks)
  claim result.entered == Journey(job, job.blocks)
  claim result.proposed == Journey(job, result.proposal.blocks)
  claim result.hills == hills_by_leg(job, result.proposed)

  // The proposal passes exactly when it's moving and within the job's limits at every position.
  claim result.proposed.passes() == every checked in result.proposed.surveys {
    every head in checked.run.positions() {
      survey.is_safe(job.line.balance(checked.train, head), job.limits)
    }
  }

  // The order is only changed for a better one, so a train that passed never comes back failing.
  claim result.proposal.blocks == job.blocks
    or Score.of_journey(result.proposed).is_better(Score.of_journey(result.entered), job.limits)
  claim if result.entered.passes() { result.proposed.passes() } by {
    // A pass is a score with no faults.
    score.no_faults_is_a_pass(Score.of_journey(result.entered), result.entered, job.limits)

    // A better score has no more of them, and so is a pass too.
    score.no_faults_is_a_pass(Score.of_journey(result.proposed), result.proposed, job.limits)
  }

  // The proposed train never takes more trips than the one that was entered.
  claim not takes_more_trips(result.hills, hills_by_leg(job, result.entered))

  // The search's best order is turned down for that, and for nothing else.
  claim result.saves_trips == takes_more_trips(
    hills_by_leg(job, Journey(job, search.propose(job).blocks)),
    hills_by_leg(job, result.entered),
  )

  claim if result.saves_trips {
    result.proposal.blocks == job.blocks and result.proposal.switched.is_empty()
  } else {
    identical(result.proposal, search.propose(job))
  }

  claim result.proposal.tried_every_order == search.propose(job).tried_every_order

  Plan.from_best(job, search.propose(job))
}

// Plans the search's best order, or the entered one if that takes fewer trips.
fn Plan.from_best(job: Job, take best: Proposal) -> Plan {
  proved require if search.full_score(job, best.blocks) is some(full) {
    best.passes == (full.faults(job.limits) == 0)
  }

  claim if old best.passes {
    every hills in result.hills { hills.is_empty() }
  }

  entered = Journey(job, job.blocks)
  proposed = Journey(job, best.blocks)
  hills = hills_by_leg(job, proposed)

  // An order that passes has no hills, and no order takes fewer trips than that.
  prove search.full_score(job, best.blocks) == Score.of_journey(proposed)
  prove if best.passes { proposed.has_no_fault() } by {
    score.no_faults_is_a_pass(Score.of_journey(proposed), proposed, job.limits)
  }

  if might_take_more_trips(job, best) {
    entered_hills = hills_by_leg(job, entered)
    if is_more(extra_trips(hills), extra_trips(entered_hills)) {
      proposal = Proposal { ..best, blocks: job.blocks, switched: Set() }
      return Plan { entered, proposal, proposed: entered, hills: entered_hills, saves_trips: true }
    }
  }

  Plan { entered, proposal: best, proposed, hills, saves_trips: false }
}

// Splitting is slow, so trips are only counted for a new order that fails.
fn might_take_more_trips(job: Job, best: Proposal) -> Bool {
  best.blocks != job.blocks and not best.passes
}

// None is for an order that can't be split.
table is_more(trips: Int?, than: Int?) -> Bool {
  _       | none    => false
  none    | _       => true
  some(a) | some(b) => a > b
}

// Returns the plan's order. The rest of the plan is only worked out if that depends on it.
pub fn proposed_blocks(job: Job) -> List<Block> {
  claim result == Plan(job).proposal.blocks

  best = search.propose(job)
  if not might_take_more_trips(job, best) { return best.blocks }
  Plan.from_best(job, best).proposal.blocks
}
