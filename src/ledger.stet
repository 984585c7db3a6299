// Where the charge went. Only this module can change the amounts.
import ./trace { FeatureId }

// Picocoulombs, which are microamperes times microseconds. The longest trace fits in 99 bits.
pub type Charge = i128 where it >= 0

pub type Holders = List<FeatureId> where it.size > 0

// Why a component drew charge.
pub type Cause =
  | held(Holders)  // It was on, and these features had asked for it.
  | idle           // It was resting.
  | unrequested    // It was on, and nobody had asked for it.
  | lost           // Its records were lost to an overflow.

pub type Ledger {
  pub readonly features: List<Charge>,
  pub readonly idle: Charge = 0,
  pub readonly unrequested: Charge = 0,
  pub readonly lost: Charge = 0,
  pub readonly total: Charge = 0,
}
  claim @features.sum() + @idle + @unrequested + @lost == @total

pub fn Ledger.new(feature_count: Size) -> Ledger {
  claim result.total == 0

  Ledger { features: List.filled(feature_count, Charge(0)) }
}

pub fn Ledger.book(edit self, charge: Charge, cause: Cause) {
  claim @total == old @total + charge
  claim @idle == old @idle + if cause is :idle { charge } else { 0 }
  claim @unrequested == old @unrequested + if cause is :unrequested { charge } else { 0 }
  claim @lost == old @lost + if cause is :lost { charge } else { 0 }
  claim @features.size == old @features.size
  claim every feature in 0..@features.size {
    @features[feature] == (old @features)[feature]
      or (cause is :held(holders) and holders.any(holder => holder == feature))
  }

  match cause {
    :held(holders) => divide(charge, holders, edit @features)
    :idle => @idle += charge
    :unrequested => @unrequested += charge
    :lost => @lost += charge
  }

  @total += charge
}

// Gives each holder an equal share. The units left over go one each to the first holders.
fn divide(charge: Charge, holders: Holders, edit features: List<Charge>) {
  claim features.sum() == (old features).sum() + charge

  share = charge / holders.size
  left_over = charge % holders.size
  for place, holder in holders {
    invariant features.sum() == (old features).sum() + place * share + min(place, left_over)

    features[holder] += if place < left_over { share + 1 } else { share }
  }
}
