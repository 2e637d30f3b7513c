// The colors, as the numbers of the classes tint-0 to tint-6 in style.css.
import ./rules/form { Tier }

// Gives the share at a position its color.
pub fn tint(position: Int) -> Int { position % 6 }

// The contingents are all gray, since their money keeps the color of the share that it came from.
pub fn card_tint(tier: Tier, position: Int) -> Int {
  if tier == :beneficiary { tint(position) } else { 6 }
}
