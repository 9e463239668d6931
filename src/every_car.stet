// Follows the cars all the way from the file's text to the plan's, by the other modules' claims.
part of report

// The plan ends with the locomotives, and then just the IDs that are on the file's `cars` lines.
pub proof fn prints_the_cars_in_the_file(text: Str, is_brief: Bool) {
  claim if parse(text) returns job
      and Plan(job) returns plan
      and lines(job, plan, is_brief) returns printed {
    any at, title in printed {
      title == "PROPOSED TRAIN, from front to rear"
        and is_permutation(
          listed_ids(printed[at + 1..]),
          ids_of(job.locomotives.map(locomotive => locomotive.vehicle))
            + blocks_in(text.trim_prefix("\u{feff}").lines()).flat_map(block => block.ids),
        )
    }
  }

  if parse(text) returns job and Plan(job) returns plan {
    keeps_the_ids(job, plan.proposal.blocks)
    flat_map_same(
      job.blocks.map(as_written),
      block => block.ids,
      job.blocks,
      block => ids_of(block.cars),
    )
  }
}

proof fn keeps_the_ids(job: Job, proposed: [Block]) {
  require has_word_ids(job.locomotives, job.blocks), is_rearranged(proposed, job.blocks)
  claim has_word_ids(job.locomotives, proposed)
  claim is_permutation(train_ids(job, proposed), train_ids(job, job.blocks))

  // Both sides are the IDs of their cars.
  ids_by_block(proposed)
  ids_by_block(job.blocks)

  // The same cars have the same IDs.
  permutation_map(
    proposed.flat_map(block => block.cars),
    job.blocks.flat_map(block => block.cars),
    car => car.id.bytes,
  )
}

proof fn ids_by_block(blocks: [Block]) {
  claim blocks.flat_map(block => ids_of(block.cars)) == ids_of(blocks.flat_map(block => block.cars))
}
