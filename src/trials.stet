// The row that src/saving writes, to find out whether samples can be saved.
part of state

data Trial { at: Moment, padding: Text }

pub fn State.save_trial(edit self, now: Moment, size: Size) {
  @trials.put(0, Trial { at: now, padding: "x".repeat(size) })
}
