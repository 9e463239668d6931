// Puts together all that the plan command works out.
import ./job { Job }
import ./score { Score }
import ./search { Proposal }
import ./splits { Hill }
import ./survey { Survey }
import ./switching { is_rearranged }
import ./train { cars_of }

pub data Plan { entered: Survey, proposal: Proposal, proposed: Survey, hills: List<Hill> }

pub fn Plan.new(job: Job) -> Plan {
  // The train that's judged is the locomotives, and then the proposed blocks, one after another.
  claim result.proposed.train.vehicles
    == job.locomotives.map(locomotive => locomotive.vehicle) + cars_of(result.proposal.blocks)

  claim is_rearranged(result.proposal.blocks, job.blocks)
  claim result.entered == Survey(job.line, job.train(job.blocks), job.limits)
  claim result.proposed == Survey(job.line, job.train(result.proposal.blocks), job.limits)
  claim result.hills == splits.hills(job, result.proposed)

  // The proposal passes exactly when it's moving and within the job's limits at every position.
  claim result.proposed.passes() == every head in job.line.run.positions() {
    survey.is_safe(job.line.balance(result.proposed.train, head), job.limits)
  }

  // The order is only changed for a better one, so a train that passed never comes back failing.
  claim result.proposal.blocks == job.blocks
    or Score.of_run(result.proposed.readings)
      .is_better(Score.of_run(result.entered.readings), job.limits)
  claim if result.entered.passes() { result.proposed.passes() } by {
    // A pass is a score with no faults, and a better score has no more of them.
    score.no_faults_is_a_pass(Score.of_run(result.entered.readings), result.entered)
    score.no_faults_is_a_pass(Score.of_run(result.proposed.readings), result.proposed)
  }

  // The proposed train never takes more trips than the one that was entered.
  claim not splits.takes_more_trips(result.hills, splits.hills(job, result.entered))

  proposal = search.propose(job)
  proposed = Survey(job.line, job.train(proposal.blocks), job.limits)
  Plan {
    entered: Survey(job.line, job.train(job.blocks), job.limits),
    hills: splits.hills(job, proposed),
    proposed,
    proposal,
  }
}
