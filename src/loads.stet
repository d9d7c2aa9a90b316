// Groups one trail's waiting logs into loads that the horse can pull.
import ./drag { Drag }
import ./limits { Limits }
import ./notes { WaitingLog }

pub type Load { pub readonly logs: List<WaitingLog>, pub readonly kilograms: Int }
  claim @logs.size >= 1 and @kilograms == @logs.sum(log => log.kilograms)

fn Load.new(log: WaitingLog) -> Load { Load { logs: [log], kilograms: log.kilograms } }

fn Load.add(edit self, log: WaitingLog) {
  @logs.push(log)
  @kilograms += log.kilograms
}

pub data Loading {
  loads: List<Load> = [],
  too_heavy: List<WaitingLog> = [],
  postponed: List<WaitingLog> = [],  // The horse could pull these, but the day is full.
}

// Drag is per tonne, so both sides are in thousandths of a newton, and nothing is rounded.
pub spec fn is_within_limits(kilograms: Int, predicted: Drag, horse: Limits) -> Bool {
  kilograms * predicted.sustained <= 1000 * horse.sustained_limit_n
    and kilograms * predicted.starting <= 1000 * horse.peak_limit_n
    and if horse.heaviest_load_kg is some(heaviest) { kilograms <= heaviest }
}

pub spec fn Loading.overloads_nothing(self, predicted: Drag, horse: Limits) -> Bool {
  every load in @loads {
    is_within_limits(load.kilograms, predicted, horse) and load.logs.size <= horse.logs_per_load
  }
}

// The logs that are too heavy by themselves are in their own list, and no others are.
pub spec fn Loading.sets_heavy_logs_apart(self, predicted: Drag, horse: Limits) -> Bool {
  (every log in @too_heavy { not is_within_limits(log.kilograms, predicted, horse) })
    and (every log in @postponed { is_within_limits(log.kilograms, predicted, horse) })
    and every load in @loads {
      every log in load.logs { is_within_limits(log.kilograms, predicted, horse) }
    }
}

pub spec fn Loading.times_listed(self, log: WaitingLog) -> Int {
  @loads.sum(load => load.logs.count(other => other == log))
    + @too_heavy.count(other => other == log)
    + @postponed.count(other => other == log)
}

pub fn max_kilograms(predicted: Drag, horse: Limits) -> Int {
  claim every kilograms: Int {
    is_within_limits(kilograms, predicted, horse) == (kilograms <= result)
  }

  by_force = min(
    1000 * horse.sustained_limit_n / predicted.sustained,
    1000 * horse.peak_limit_n / predicted.starting,
  )

  if horse.heaviest_load_kg is some(heaviest) { min(by_force, heaviest) } else { by_force }
}

// Takes the heaviest logs first, and puts each in the first load that has room.
pub fn pack(logs: [WaitingLog], predicted: Drag, horse: Limits, max_loads: Size) -> Loading {
  claim result.overloads_nothing(predicted, horse)
  claim result.sets_heavy_logs_apart(predicted, horse)
  claim every log: WaitingLog {
    result.times_listed(log) == logs.count(other => other == log)
  }

  claim result.loads.size <= max_loads
  claim result.postponed.is_empty() or result.loads.size == max_loads

  capacity = max_kilograms(predicted, horse)
  var loading = Loading {}
  heaviest_first = logs.sorted_by(log => -log.kilograms)
  for done, log in heaviest_first {
    invariant every listed: WaitingLog {
      loading.times_listed(listed) == heaviest_first[..done].count(other => other == listed)
    }

    if log.kilograms > capacity {
      loading.too_heavy.push(log)
      continue
    }

    with_room = loading.loads.find_where(load => {
      load.kilograms + log.kilograms <= capacity and load.logs.size < horse.logs_per_load
    })

    if with_room is some(index) {
      loading.loads[index].add(log)
    } else if loading.loads.size < max_loads {
      loading.loads.push(Load(log))
    } else {
      loading.postponed.push(log)
    }
  }

  loading
}
