// Gives the share at a position its color, as one of the classes tint-0 to tint-5 in style.css.
pub fn tint(position: Int) -> Int { position % 6 }
