// Where the charge went. Only this module can change the amounts.
import ./trace { FeatureId }

// Picocoulombs, which are microamperes times microseconds. The longest trace fits in 99 bits.
pub type Charge = i128 where it >= 0

pub type Holders = List<FeatureId> where it.size > 0

// Why a component drew charge.
pub type Cause =
  | held(Holders)  // It was on, and these features had asked for it.
  | idle           // It was resting.
  | unrequested    // It was on, and nobody had asked for it.
  | lost           // Its records were lost to an overflow.

pub type Ledger {
  pub readonly features: List<Charge>,
  pub readonly idle: Charge = 0,
  pub readonly unrequested: Charge = 0,
  pub readonly lost: Charge = 0,
  pub readonly total: Charge = 0,
}
  claim @features.sum() + @idle + @unrequested + @lost == @total

pub fn Ledger.new(feature_count: Size) -> Ledger {
  claim result.total == 0

  Ledger { features: List.filled(feature_count, Charge(0)) }
}

// What has been booked since this ledger stood at `earlier`.
pub fn Ledger.since(self, earlier: Ledger) -> Ledger {
  require @features.size == earlier.features.size
  claim result.features.size == @features.size
  claim every feature, charge in result.features {
    charge == @features[feature] - earlier.features[feature]
  }

  claim result.idle == @idle - earlier.idle and result.lost == @lost - earlier.lost
  claim result.unrequested == @unrequested - earlier.unrequested
  claim result.total == @total - earlier.total

  var features = List<Charge>()
  for feature, charge in @features { features.push(charge - earlier.features[feature]) }

  Ledger {
    features,
    idle: @idle - earlier.idle,
    unrequested: @unrequested - earlier.unrequested,
    lost: @lost - earlier.lost,
    total: @total - earlier.total,
  }
}

// The part of a charge that falls to a feature.
pub spec fn share_of(feature: Int, charge: Int, holders: [FeatureId]) -> Int {
  // Nobody else pays, and no holder is a whole unit from an equal share, either way.
  claim if holders.all(holder => holder != feature) { result == 0 }
  claim if holders.any(holder => holder == feature) {
    charge - holders.size < result * holders.size < charge + holders.size
  }

  place = holders.find_where(holder => holder == feature) else return 0
  charge / holders.size + if place < charge % holders.size { 1 } else { 0 }
}

pub fn Ledger.book(edit self, charge: Charge, cause: Cause) {
  proved require if cause is :held(holders) { holders.all_distinct(holder => holder) }
  claim @total == old @total + charge
  claim @idle == old @idle + if cause is :idle { charge } else { 0 }
  claim @unrequested == old @unrequested + if cause is :unrequested { charge } else { 0 }
  claim @lost == old @lost + if cause is :lost { charge } else { 0 }
  claim @features.size == old @features.size
  claim every feature in 0..@features.size {
    @features[feature] == (old @features)[feature]
      or (cause is :held(holders) and holders.any(holder => holder == feature))
  }

  claim if cause is :held(holders) {
    every feature in 0..@features.size {
      @features[feature] == (old @features)[feature] + share_of(feature, charge, holders)
    }
  }

  match cause {
    :held(holders) => divide(charge, holders, edit @features)
    :idle => @idle += charge
    :unrequested => @unrequested += charge
    :lost => @lost += charge
  }

  @total += charge
}

// Gives each holder an equal share. The units left over go one each to the first holders.
fn divide(charge: Charge, holders: Holders, edit features: List<Charge>) {
  proved require holders.all_distinct(holder => holder)
  claim features.sum() == (old features).sum() + charge
  claim features.size == old features.size
  claim every feature in 0..features.size {
    features[feature] == (old features)[feature] + share_of(feature, charge, holders)
  }

  share = charge / holders.size
  left_over = charge % holders.size
  for place, holder in holders {
    invariant features.sum() == (old features).sum() + place * share + min(place, left_over)
    invariant every feature in 0..features.size {
      is_paid = holders[..place].any(paid => paid == feature)
      features[feature]
        == (old features)[feature] + if is_paid { share_of(feature, charge, holders) } else { 0 }
    }

    features[holder] += if place < left_over { share + 1 } else { share }
  }
}
