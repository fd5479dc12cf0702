// Where all the ink is. Only this file can move any, and it keeps two of the game's rules: no ink
// is made or lost, and a crossing smears only while the earlier stroke is wet.
import ./stroke { Stroke }

pub const specks_per_drop = 2000
pub const drops_per_nib = 10
pub const nib_capacity = drops_per_nib * specks_per_drop

// A well gives only whole drops, so a dip may leave the nib almost one drop short of full.
pub const least_dip = nib_capacity - specks_per_drop

// Wet ink wicks this much more out of a nib that crosses it.
pub const largest_spill = specks_per_drop / 2

// The ink that one stroke has left on the page. `spill` is the ink in its smear, and `load` is what
// the nib held as the stroke began. Times are in milliseconds.
pub data Dab { stroke: Stroke, ink: Size, spill: Size, is_smeared: Bool, load: Int, dries_at: Int }

pub fn Dab.is_wet(self, now: Int) -> Bool { now < @dries_at }

pub spec fn Dab.made_at(self) -> Int { @dries_at - @stroke.drying_time() }

fn ink_in(dab: Dab) -> Int { dab.ink + dab.spill }

// Whether a stroke that's made at the time `now` crosses any of these dabs before it has dried.
pub spec fn crosses_wet_ink(dabs: [Dab], stroke: Stroke, now: Int) -> Bool {
  any dab in dabs { now < dab.dries_at and stroke.crosses(dab.stroke) }
}

pub type Outcome = clean | smeared | dry

// `dipped_at` is how many dabs there were at the last dip.
pub type Ink {
  pub readonly drops_taken: Int = 0,
  pub readonly in_nib: Int = 0,
  pub readonly on_page: Int = 0,
  pub readonly dabs: List<Dab> = [],
  pub readonly dipped_at: Int = 0,
}
  claim @on_page + @in_nib == @drops_taken * specks_per_drop
  claim @on_page == @dabs.sum(ink_in)
  claim 0 <= @in_nib <= nib_capacity
  // All that was written since the last dip would fit back in the nib.
  claim 0 <= @dipped_at <= @dabs.size
  claim @in_nib + @dabs[@dipped_at..].sum(ink_in) <= nib_capacity
  // And it would make a full dip again, so a second try from a well is never short of ink.
  claim @drops_taken == 0 or @in_nib + @dabs[@dipped_at..].sum(ink_in) > least_dip
  // However the page came to be, its smears are just where a stroke crossed one that was still wet.
  claim every i, dab in @dabs {
    dab.is_smeared == crosses_wet_ink(@dabs[..i], dab.stroke, dab.made_at())
  }
  // Each dab has the ink that its stroke costs, and only a smear has any more.
  claim every dab in @dabs {
    dab.ink == dab.stroke.cost() and dab.spill <= (if dab.is_smeared { largest_spill } else { 0 })
  }

pub fn Ink.new() -> Ink { Ink {} }

// Takes as many whole drops as the nib has room for.
pub fn Ink.dip(edit self) {
  claim @in_nib > least_dip and @in_nib >= old @in_nib
  claim identical(@dabs, old @dabs)

  // Nothing that's been written so far can be taken back.
  claim @dipped_at == @dabs.size

  drops = (nib_capacity - @in_nib) / specks_per_drop
  @drops_taken += drops
  @in_nib += drops * specks_per_drop
  @dipped_at = @dabs.size
}

// When the last of the wet dabs that this stroke crosses will be dry, if it crosses any.
pub fn Ink.wet_until(self, stroke: Stroke, now: Int) -> Int? {
  claim (result is not none) == crosses_wet_ink(@dabs, stroke, now)

  // Waiting until then is enough, and waiting any less isn't.
  claim if result is some(dry_at) {
    crosses_wet_ink(@dabs, stroke, dry_at - 1) and not crosses_wet_ink(@dabs, stroke, dry_at)
  }

  var latest = now
  for i, dab in @dabs {
    invariant latest == now or (latest > now and crosses_wet_ink(@dabs, stroke, latest - 1))
    invariant not crosses_wet_ink(@dabs[..i], stroke, latest)

    if latest < dab.dries_at and stroke.crosses(dab.stroke) { latest = dab.dries_at }
  }

  if latest > now { latest } else { none }
}

// Puts a stroke on the page, unless the nib has too little ink for it.
pub fn Ink.write(edit self, stroke: Stroke, now: Int) -> Outcome {
  claim (result == :dry) == (old @in_nib < stroke.cost())
  claim (result == :smeared) == (result != :dry and crosses_wet_ink(old @dabs, stroke, now))
  claim if result == :dry { identical(self, old self) }
  claim if result != :dry {
    @dabs.size == old @dabs.size + 1
      and identical(@dabs[@dabs.size - 1].stroke, stroke)
      and @dabs[@dabs.size - 1].is_smeared == (result == :smeared)
      and @dabs[@dabs.size - 1].dries_at == now + stroke.drying_time()
  }

  // A careful scribe pays for the stroke and nothing more, and nobody's earlier work is changed.
  claim if result == :clean { @in_nib == old @in_nib - stroke.cost() }
  claim every i, dab in old @dabs { identical(@dabs[i], dab) }
  claim @drops_taken == old @drops_taken and @dipped_at == old @dipped_at

  cost = stroke.cost()
  if @in_nib < cost { return :dry }
  is_smeared = @wet_until(stroke, now) is not none
  spill = if is_smeared { min(largest_spill, @in_nib - cost) } else { 0 }
  dries_at = now + stroke.drying_time()
  @dabs.push(Dab { stroke, ink: cost, spill, is_smeared, load: @in_nib, dries_at })
  @in_nib -= cost + spill
  @on_page += cost + spill
  if is_smeared { :smeared } else { :clean }
}

// Draws the newest dab back up into the nib. Returns false if there's none since the last dip.
pub fn Ink.take_back(edit self) -> Bool {
  claim result == (old @dabs.size > old @dipped_at)
  claim @dabs.size == old @dabs.size - (if result { 1 } else { 0 })
  claim @drops_taken == old @drops_taken and @dipped_at == old @dipped_at
  claim every i, dab in @dabs { identical(dab, old @dabs[i]) }
  claim if result { @in_nib == old @in_nib + ink_in((old @dabs)[@dabs.size]) }
  claim if not result { identical(self, old self) }

  if @dabs.size == @dipped_at { return false }
  dab = @dabs.pop() else panic("a dab was made after the last dip")
  @in_nib += ink_in(dab)
  @on_page -= ink_in(dab)
  true
}

pub fn Ink.is_low(self) -> Bool { @in_nib < 2 * specks_per_drop }
pub fn Ink.smears(self) -> Int { @dabs.count(dab => dab.is_smeared) }
