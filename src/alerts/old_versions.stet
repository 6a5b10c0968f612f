// Reads the ongoing alerts that earlier versions saved.
part of alerts

pub Ongoing is store.Row {
  version = 2

  fn upgrade(take old: OngoingV1) -> Ongoing {
    witnesses = List.filled_by(old.witnesses.size, i => {
      upgrade_witness(old.witnesses[i], old.is_settled.get(i) == true)
    })

    from: Earliest = if old.heard_from == 0 { :any_earlier_bag } else { :bag(old.heard_from) }
    heard = HeardBags { from, to: old.heard_to, is_stale: old.is_stale }
    Ongoing { alert: old.alert, movement: old.movement, witnesses, heard }
  }
}

// The defaults are for an alert from before there were voids, in which any bag may have had a say.
data OngoingV1 {
  alert: Alert,
  movement: Grams,
  witnesses: List<WitnessV1>,
  heard_from: Int = 0,
  heard_to: Int = Int.max_value(),
  is_stale: Bool = false,
  is_settled: [Bool; max_heads] = [false; max_heads],
}

pub OngoingV1 is store.Row

type WitnessV1 = excluded | waiting | followed | stayed

table upgrade_witness(witness: WitnessV1, is_settled: Bool) -> Witness {
  :excluded | _     => :excluded
  :waiting  | _     => :waiting
  :followed | false => :followed_provisional
  :followed | true  => :followed_settled
  :stayed   | false => :stayed_provisional
  :stayed   | true  => :stayed_settled
}
