// Words and flashes that appear beside the nib, where the player is looking.
import browser
import ../lookout { Advice }
import ../run { Event }
import ../vector { Vector }
import ./brush { Brush, label, lapis, ring, verdigris, vermilion }

pub const flash_time = 900.0

// Something that happened `age` milliseconds ago.
pub data Flash { event: Event, place: Vector, age: F64 = 0.0 }

pub fn paint_flash(brush: Brush, flash: Flash) {
  spent = flash.age / flash_time
  brush.global_alpha = 1.0 - spent * spent
  match flash.event {
    :dipped(drops) => {
      ring(brush, flash.place, 18.0 + 46.0 * spent.sqrt(), 1.0, 3.0, lapis)
      above = flash.place + Vector { y: -50.0 - 30.0 * spent }
      label(brush, "+{drops.with_noun("drop", "drops")}", above, lapis)
    }
    :passed_gate => ring(brush, flash.place, 20.0 + 56.0 * spent.sqrt(), 1.0, 5.0, verdigris)
    else => {}
  }

  brush.global_alpha = 1
}

table cue_for(advice: Advice) -> Str? {
  :begin_line      => "start here"
  :try_again       => "again from here"
  :resume          => "paused"
  :ran_dry         => "dry!"
  :skidding        => "skid!"
  :twist(_, true)  => "twist ↻"
  :twist(_, false) => "twist ↺"
  :come_back       => "come back"
  else             => none
}

pub fn paint_cue(brush: Brush, advice: Advice, nib: Vector, time: F64) {
  words = cue_for(advice) else return
  if advice is :begin_line | :try_again | :resume | :come_back {
    swell = (time / 1300.0).floor_mod(1.0)
    ring(brush, nib, 34.0 + 34.0 * swell, 1.0, 3.0, "rgb(194 61 34 / {1.0 - swell})")
  }

  label(brush, words, nib + Vector { y: -58.0 }, vermilion)
}
