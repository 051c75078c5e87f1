// The events that are drawn to compare the slow model with the stored data and with the server.
import random
import ./policy { Policy, PolicyChange }

pub type Small = Int where 0 <= it <= 40
type Few = Int where 1 <= it <= 4
type Percent = Int where 0 <= it <= 120

pub data Setup { min: Small, room: Small, step: Few, threshold: Percent, length: Few, run: Few }

// The interval is `length` times `unit`.
pub fn Setup.to_policy(self, unit: Duration) -> Policy {
  Policy {
    min_kbps: @min / 2,
    max_kbps: @min / 2 + @step - 1 + @room,
    step_kbps: @step,
    threshold_percent: @threshold,
    interval_seconds: @length * unit.seconds(),
    overflow_samples: @run,
  }
}

pub type Field = min | max | step | threshold | length | run

// A change that gives just these fields the values that `to_policy` does.
pub fn Setup.to_change(self, unit: Duration, fields: [Field]) -> PolicyChange {
  whole = @to_policy(unit)
  var change = PolicyChange {}
  for field in fields {
    match field {
      :min => change.min_kbps = whole.min_kbps
      :max => change.max_kbps = whole.max_kbps
      :step => change.step_kbps = whole.step_kbps
      :threshold => change.threshold_percent = whole.threshold_percent
      :length => change.interval_seconds = whole.interval_seconds
      :run => change.overflow_samples = whole.overflow_samples
    }
  }

  change
}

// One name begins with the other, as their rows' keys then do.
pub type TunnelName = t | t2
pub type RouterName = r | r2
pub type LinkName = x | y

// But for the first two, each is named for its links.
pub type PathChoice = left_out | empty | x | y | x_y | y_x

pub fn PathChoice.links(self) -> List<Text>? {
  match self {
    :left_out => none
    :empty => some([])
    else => @name.split('_').map<Text>(link => link)
  }
}

pub type Event =
  | add_tunnel(TunnelName, RouterName, Setup, PathChoice, start_kbps: Small?)
  | change_settings(TunnelName, RouterName?, Setup, List<Field>, PathChoice)
  | set_capacity(LinkName, Small)  // This creates the link if there's none.
  | sample(TunnelName, Small)
  | stray_sample(TunnelName, RouterName, Small)
  | tick(is_job_on_time: Bool)

// The events to play, given those that were drawn. A new tunnel's name is usually taken, so each is
// followed by a change to all of the same settings. A last tick lets the job catch up.
pub fn to_play(drawn: [Event]) -> List<Event> {
  var events = List<Event>()
  for event in drawn {
    events.push(event)
    if event is :add_tunnel(name, router, setup, path, _) {
      events.push(:change_settings(name, router, setup, Field.all, path))
    }
  }

  events + [:tick(true)]
}

// Generated lists are short, and often name a tunnel that isn't there. These are long and busy.
pub fn busy_events(seed: u64, count: Int) -> List<Event> {
  var rng = random.new(seed)
  List.filled_by(count, _ => {
    name = TunnelName.all[rng.below(2)]
    router = RouterName.all[rng.below(2)]
    setup = Setup {
      min: rng.below(20),
      room: 10 + rng.below(31),
      step: 1 + rng.below(4),
      threshold: rng.below(7) * 10,
      length: 1 + rng.below(4),
      run: 1 + rng.below(4),
    }

    match rng.below(12) {
      0 | 1 => :add_tunnel(
        name,
        router,
        setup,
        PathChoice.all[rng.below(6)],
        if rng.below(2) == 0 { none } else { Small(rng.below(16) * 2) },
      )
      2..=5 => :sample(name, rng.below(41))
      6 => :stray_sample(name, router, rng.below(41))
      7 => :set_capacity(LinkName.all[rng.below(2)], 10 + rng.below(31))
      8 => :change_settings(
        name,
        if rng.below(2) == 0 { none } else { router },
        setup,
        Field.all.filter(_ => rng.below(3) == 0),
        PathChoice.all[rng.below(6)],
      )
      else => :tick(rng.below(3) > 0)
    }
  })
}
