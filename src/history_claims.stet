// What's proved of the saved history as a whole, for `State.rules`. None of this runs. It's worded
// from SPEC.md, and calls none of the code that decides a resize.
part of state

spec fn State.history_is_valid(self) -> Bool {
  @has_no_gaps() and @resizes_connect() and @runs_are_real()
}

// A tunnel's samples and resizes are numbered from 1 to its counts, and there are no others.
spec fn State.has_no_gaps(self) -> Bool {
  every name: Text {
    every number: Int {
      (@samples.row((name, number)) is not none)
          == (1 <= number <= (@tunnels.row(name)?.sample_count else 0))
        and (@resizes.row((name, number)) is not none)
          == (1 <= number <= (@tunnels.row(name)?.resize_count else 0))
    }
  }
}

// Each resize leads to the size that the next one starts from, and the last to the reservation.
spec fn State.resizes_connect(self) -> Bool {
  every name: Text {
    every number: Int {
      if @resizes.row((name, number)) is some(resize) {
        if @resizes.row((name, number + 1)) is some(next) {
          next.old_kbps == resize.new_kbps
        } else {
          @tunnels.row(name)?.reservation.kbps == resize.new_kbps
        }
      }
    }
  }
}

// An overflow count of n means that the last n saved samples were all above the reservation.
spec fn State.runs_are_real(self) -> Bool {
  every name: Text {
    if @tunnels.row(name) is some(tunnel) {
      @ends_with_run(
        name, tunnel.reservation.overflow.length, tunnel.reservation.kbps,
        tunnel.reservation.overflow.peak_kbps,
      )
    }
  }
}

// Whether the tunnel's last `length` samples each found `reserved` reserved, and were above that
// but not above `peak`.
spec fn State.ends_with_run(self, name: Str, length: Int, reserved: Int, peak: Int) -> Bool {
  count = @tunnels.row(name)?.sample_count else 0
  length <= count and every number: Int {
    if count - length < number <= count {
      @samples.row((name, number)) is some(sample)
        and sample.reserved_kbps == reserved
        and reserved < sample.kbps <= peak
    }
  }
}

// Whether each resize that was saved since `before` has one of the spec's two causes, and has taken
// all of the room that it needed and could get.
spec fn State.has_causes(self, before: State, now: Moment) -> Bool {
  every name: Text {
    every number: Int {
      if before.resizes.row((name, number)) is none
          and @resizes.row((name, number)) is some(resize) {
        before.tunnels.row(name) is some(was)
          and @is_cause(name, was, resize, now)
          and before.is_enough(was, resize)
      }
    }
  }
}

spec fn State.is_cause(self, name: Str, was: Tunnel, resize: Resize, now: Moment) -> Bool {
  policy = was.reservation.policy
  match resize.reason {
    :threshold => was.reservation.interval is some(ended)
      and ended.ends_at <= now
      and resize.peak_kbps == ended.peak_kbps
      and (resize.new_kbps - resize.old_kbps).abs() * 100
        > resize.old_kbps * policy.threshold_percent
    :overflow => @tunnels.row(name)?.sample_count == was.sample_count + 1
      and @ends_with_run(name, policy.overflow_samples, resize.old_kbps, resize.peak_kbps)
  }
}

// Whether the wanted size carries the peak or is the largest allowed, and the resize reaches it
// unless one more step would overfill the link that it names. `self` is from before the change.
spec fn State.is_enough(self, was: Tunnel, resize: Resize) -> Bool {
  policy = was.reservation.policy
  wanted = resize.cut?.wanted_kbps else resize.new_kbps
  (wanted >= resize.peak_kbps or wanted + policy.step_kbps > policy.max_kbps)
    and if resize.cut is some(cut) {
      resize.old_kbps < resize.new_kbps < wanted
        and crosses(was.links, cut.link)
        and resize.new_kbps + policy.step_kbps > was.reservation.kbps + @free_on(cut.link)
    }
}
