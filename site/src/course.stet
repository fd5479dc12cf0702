// A folio that's been laid out and tried, and is ready to race.
import ./folios { Folio }
import ./gates { Gate, place_gates }
import ./guide { Guide }
import ./ink { least_dip }
import ./trial { Trial }
import ./wells { Leg, Spent, allowance, space_wells }

pub type Course {
  pub readonly folio: Folio,
  pub readonly guide: Guide,
  pub readonly gates: List<Gate>,
  pub readonly trial: Trial,
  pub readonly legs: List<Leg>,
}
  // The trial wrote the whole guide, and the legs cover it from end to end.
  claim @trial.dabs.size == @guide.steps.size
  claim @legs.size >= 1 and @legs[0].from == 0 and @legs[@legs.size - 1].to == @guide.steps.size
  claim every i in 1..@legs.size { @legs[i].from == @legs[i - 1].to }
  claim every leg in @legs { leg.from <= leg.to <= @guide.steps.size }
  // Each gate has a step of the guide to itself.
  claim every i, gate in @gates {
    0 <= gate.at < @guide.steps.size and every earlier in 0..i { @gates[earlier].at < gate.at }
  }

spec fn used_on(trial: Trial, leg: Leg) -> Int {
  trial.dabs[leg.from..leg.to].sum(dab => Int(dab.ink))
}

pub fn Course.new(folio: Folio) -> Course {
  claim identical(result.folio, folio)
  claim every at, time in result.trial.times { time >= result.trial.time_at(at) + folio.pace }

  // Own words are raced with plain openings, and a numbered page with flourishes.
  claim identical(
    result.guide,
    Guide(folio.lines, if folio.numeral == "" { :plain } else { :flourished }),
  )

  // The wells are spaced by this course's own trial, and by the ink that its dabs really took.
  claim every leg in result.legs { used_on(result.trial, leg) <= allowance(folio.spare) }
  claim every leg in result.legs {
    leg.to == result.trial.dabs.size
      or used_on(result.trial, leg) + result.trial.dabs[leg.to].ink > allowance(folio.spare)
  }

  // Even the smallest dip is enough for what the trial used, with the page's share to spare.
  claim every leg in result.legs {
    used_on(result.trial, leg) * (100 + folio.spare) <= least_dip * 100
  }

  guide = folio.guide()
  gates = place_gates(guide, folio.gate_spacing, folio.demands)
  trial = Trial(guide, gates, folio.pace)
  spent = trial.dabs.map(dab => Spent.of(dab.ink) else panic("one step took over a drop"))
  Course { folio, guide, gates, trial, legs: space_wells(spent, folio.spare) }
}

pub fn Course.length(self) -> Int { @guide.steps.size }
pub fn Course.has_well(self, at: Int) -> Bool { @legs.any(leg => leg.from == at) }

// The gate on this step, or else the first one after it.
pub fn Course.next_gate(self, at: Int) -> Gate? {
  claim every gate in @gates { gate.at != at or result == gate }

  @gates.first_where(gate => gate.at >= at)
}

pub fn Course.gate_on(self, at: Int) -> Gate? {
  claim (result is none) == every gate in @gates { gate.at != at }
  claim every gate in @gates { gate.at != at or result == gate }

  @gates.first_where(gate => gate.at == at)
}
