// What a plan comes to.
part of planning

// How many source files have each outcome.
pub data Tally { moved: Int, identical: Int, renamed: Int, displaced: Int, skipped: Int }
pub Tally is Json

pub fn Plan.tally(self) -> Tally {
  claim result.moved + result.identical + result.renamed + result.displaced + result.skipped
    == @steps.count((_, step) => step.content is :file(_))

  claim every outcome: Outcome {
    result.count_of(outcome)
      == @steps.count((_, step) => step.content != :folder and step.outcome == outcome)
  }

  Tally {
    moved: @count_files(:moved),
    identical: @count_files(:identical),
    renamed: @count_files(:renamed),
    displaced: @count_files(:displaced),
    skipped: @count_files(:skipped),
  }
}

fn Plan.count_files(self, outcome: Outcome) -> Int {
  @steps.count((_, step) => step.content is :file(_) and step.outcome == outcome)
}

// How many items the target would have, counting the folders that are made along the way.
pub fn Plan.size_afterward(self, target: Listing) -> Int {
  var all = Set.of(target.items.keys().filter(path => not @set_aside.has(path)))
  for to in @steps.filter_map((_, step) => step.to) + @set_aside.values() {
    var path: Str = to
    while not all.has(path) {
      all.add(path)
      path = paths.parent(path) else break
    }
  }

  all.size
}
