// A limit on a search's work. It counts steps and not time, so a question always gets the same
// answer.

pub data Budget { steps: Int }
pub data OutOfSteps {}

pub fn Budget.spend(edit self, steps: Int) {
  if steps > @steps { fail OutOfSteps {} }
  @steps -= steps
}
