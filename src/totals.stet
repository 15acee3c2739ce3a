// What became of seedlings, one at a time and added up.

pub type Status = unchecked | survived | died

// The number planted isn't stored, so it can't disagree with these.
pub data Totals { unchecked: Size = 0, survived: Size = 0, died: Size = 0 }

// A change in one seedling's status. One that has just been planted had none before.
pub data Update { before: Status?, after: Status }

pub fn Totals.planted(self) -> Int { @unchecked + @survived + @died }

// How many in a thousand of those that were checked survived.
pub fn Totals.survival_per_mille(self) -> Int? {
  spec checked = @survived + @died
  claim (result is none) == (checked == 0)
  claim if result is some(rate) {
    0 <= rate <= 1000 and (2 * rate - 1) * checked <= 2000 * @survived < (2 * rate + 1) * checked
  }

  @survived.mul_div(1000, @survived + @died, :half_up)
}

pub fn Totals.having(self, status: Status) -> Size {
  match status {
    :unchecked => @unchecked
    :survived => @survived
    :died => @died
  }
}

pub fn Totals.add(edit self, other: Totals) {
  claim every status: Status {
    @having(status) == (old self).having(status) + other.having(status)
  }

  @unchecked += other.unchecked
  @survived += other.survived
  @died += other.died
}

// How the number of seedlings that have this status changes.
pub fn Update.effect_on(self, status: Status) -> Int {
  (if @after == status { 1 } else { 0 }) - (if @before == status { 1 } else { 0 })
}

// Whether these totals could include the seedling that the update is about.
pub fn Totals.allows(self, update: Update) -> Bool {
  if update.before is some(status) { @having(status) > 0 } else { true }
}

pub fn Totals.apply(edit self, update: Update) {
  require @allows(update)
  claim every status: Status {
    @having(status) == (old self).having(status) + update.effect_on(status)
  }

  // Planting adds one seedling, and marking neither adds nor loses one.
  claim @planted() == (old self).planted() + if update.before is none { 1 } else { 0 }

  @unchecked += update.effect_on(:unchecked)
  @survived += update.effect_on(:survived)
  @died += update.effect_on(:died)
}

test "a mark moves a seedling from one total to another" {
  var totals = Totals { died: 2 }
  totals.apply(Update { before: none, after: :unchecked })
  totals.apply(Update { before: :unchecked, after: :survived })
  expect totals == Totals { survived: 1, died: 2 } and totals.planted() == 3
  expect not totals.allows(Update { before: :unchecked, after: :died })
}
