// A limit on the work of planning. It counts steps and not time, so the same wall gets the same
// plan on any machine. A step is about as much work as comparing two rectangles.

pub data TooMuchWork {}

pub port Effort {
  spend(steps: Int) fails TooMuchWork
}

pub data Allowance { steps: Int }

pub Allowance is Effort {
  fn spend(edit self, steps: Int) {
    if steps > @steps { fail TooMuchWork {} }
    @steps -= steps
  }
}
