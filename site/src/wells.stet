// Wells are spaced by what a trial stroke actually used.
import ./ink { least_dip, specks_per_drop }

// How much more ink than the trial stroke a player may use between wells, as a percentage.
pub type Spare = Int where 0 <= it <= 100

// What the trial stroke spent on one step of the guide. A step is far too short to use a drop.
pub type Spent = Int where 0 <= it <= specks_per_drop

// The steps that one dip has to cover. Its well is at `from`, and the next one is at `to`.
pub data Leg { from: Size, to: Size }

// The most that the trial stroke may have used on one leg.
pub fn allowance(spare: Spare) -> Int {
  claim result * (100 + spare) <= least_dip * 100 < (result + 1) * (100 + spare)
  claim specks_per_drop <= result <= least_dip

  least_dip * 100 / (100 + spare)
}

pub fn space_wells(spent: [Spent], spare: Spare) -> List<Leg> {
  // The legs cover the guide from end to end.
  claim result.size >= 1 and result[0].from == 0 and result[result.size - 1].to == spent.size
  claim every i in 1..result.size { result[i].from == result[i - 1].to }
  claim every leg in result { leg.from <= leg.to <= spent.size }

  // Each well is exactly as far on as the trial stroke got with its allowance.
  claim every leg in result { spent[leg.from..leg.to].sum() <= allowance(spare) }
  claim every leg in result {
    leg.to == spent.size or spent[leg.from..leg.to].sum() + spent[leg.to] > allowance(spare)
  }

  // Nobody who is as thrifty as the trial stroke is stranded, even by the smallest dip.
  claim every leg in result { spent[leg.from..leg.to].sum() <= least_dip }

  most = allowance(spare)
  var legs = List<Leg>(), from = 0, used = 0
  for at, cost in spent {
    invariant 0 <= from <= at and used == spent[from..at].sum() and used <= most

    if used + cost > most {
      legs.push(Leg { from, to: at })
      from = at
      used = 0
    }

    used += cost
  }

  legs.push(Leg { from, to: spent.size })
  legs
}
