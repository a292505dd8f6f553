// A limit on a search's work. It counts steps and not time, so a question always gets the same
// answer.

pub data Budget { steps: Int }
pub data OutOfSteps {}

pub fn Budget.spend(edit self, steps: Int) {
  if steps > @steps { fail OutOfSteps {} }
  @steps -= steps
}

// For a search that finishes the answer that it's working on, and only then asks `is_spent`.
pub fn Budget.spend_on_credit(edit self, steps: Int) { @steps -= steps }

pub fn Budget.is_spent(self) -> Bool { @steps <= 0 }
