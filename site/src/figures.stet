// The numbers that the page shows.
import ./ink { Ink, specks_per_drop }

// Amounts of ink in tenths of a drop.
pub data Ledger { on_page: Int, in_nib: Int }

// The page is rounded up and the nib down, so that the sum is right as it's shown.
pub fn ledger_of(ink: Ink) -> Ledger {
  claim result.on_page + result.in_nib == ink.drops_taken * 10
  claim result.in_nib * specks_per_drop <= ink.in_nib * 10 < (result.in_nib + 1) * specks_per_drop

  tenth = specks_per_drop / 10
  Ledger { on_page: ink.on_page.ceil_div(tenth), in_nib: ink.in_nib / tenth }
}

pub fn tenths(count: Int) -> Text { "{count / 10}.{count % 10}" }

pub fn seconds(milliseconds: Int) -> Text { "{tenths(milliseconds / 100)} s" }

pub fn lead_over(trial_time: Int, time: Int) -> Text {
  if time < trial_time { return "{seconds(trial_time - time)} ahead" }
  if time == trial_time { "level" } else { "{seconds(time - trial_time)} behind" }
}

expect seconds(61_299) == "61.2 s"
expect lead_over(5000, 3800) == "1.2 s ahead"
expect lead_over(5000, 5000) == "level"
expect lead_over(5000, 5300) == "0.3 s behind"
