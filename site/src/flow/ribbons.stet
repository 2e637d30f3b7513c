// Lays out the ribbons that run from each share, on the left, to each row, on the right.
// Heights are in the drawing's own units, and it's 100 of those wide.
import ../rules/money { Money }
import ../rules/payout { Outcome, Payout }
import ../rules/roster { Member }

// A ribbon narrows as it goes, so that a whole payment still fits in one row.
pub const row_height = 56.0
const whole_at_row = 48.0
const whole_at_share = 170.0

pub data Span { top: F64, size: F64 }

// There's a ribbon for every share and row, even if it's empty, so that it can grow into view.
// An excess has ribbons of its own, which leave from the foot of its share's bar.
pub data Ribbon { share: Int, is_excess: Bool, row: Int, start: Span, end: Span }

// A share's slot has room for its label, with its bar in the middle.
pub data Source { slot: F64, bar: Span }

pub data Layout { height: F64, sources: List<Source>, ribbons: List<Ribbon> }

// What's left of a share, or its excess. `offset` is how much of the payment is above it in the
// bar.
data Stream { share: Int, is_excess: Bool, offset: F64, fractions: List<F64> }

// The last row, after the members, is for what's unassigned.
pub fn lay_out(payout: Payout, members: [Member]) -> Layout {
  height = row_height * F64(members.size + 1)
  var streams = List<Stream>(), worths = List<F64>()
  for share, outcome in payout.net_shares {
    left = fractions_by_row(outcome, members, payout.sample)
    streams.push(Stream { share, is_excess: false, offset: 0.0, fractions: left })
    worths.push(left.sum())
    if payout.excesses[share].amount == 0 { continue }
    excess = fractions_by_row(payout.excesses[share], members, payout.sample)
    streams.push(Stream { share, is_excess: true, offset: left.sum(), fractions: excess })
    worths[share] += excess.sum()
  }

  sources = place_sources(worths, height)
  scale = source_scale(sources.size, height)
  var ribbons = List<Ribbon>()
  for at, stream in streams {
    Stream { share, is_excess, offset, fractions } = stream
    top = sources[share].bar.top + offset * scale
    for row, fraction in fractions {
      start = Span { top: top + fractions[..row].sum() * scale, size: fraction * scale }
      ribbons.push(Ribbon { share, is_excess, row, start, end: arrival(streams, at, row) })
    }
  }

  Layout { height, sources, ribbons }
}

fn fractions_by_row(outcome: Outcome, members: [Member], sample: Money) -> List<F64> {
  amounts = members.map(member => outcome.paid_to(member.id)) + [outcome.unassigned]
  amounts.map(amount => F64(amount.units) / F64(max(sample.units, 1)))
}

fn source_scale(share_count: Int, height: F64) -> F64 {
  min(whole_at_share, spare_height(share_count, height))
}

fn spare_height(share_count: Int, height: F64) -> F64 { height - whole_at_row * F64(share_count) }

fn place_sources(fractions: [F64], height: F64) -> List<Source> {
  var sources = List<Source>(), top = 0.0
  for fraction in fractions {
    slot = whole_at_row + fraction * spare_height(fractions.size, height)
    size = fraction * source_scale(fractions.size, height)
    sources.push(Source { slot, bar: Span { top: top + (slot - size) / 2.0, size } })
    top += slot
  }

  sources
}

// The ribbons that reach a row are stacked in the shares' order, around its middle.
fn arrival(streams: [Stream], at: Int, row: Int) -> Span {
  sizes = streams.map(stream => stream.fractions[row] * whole_at_row)
  middle = row_height * (F64(row) + 0.5)
  Span { top: middle - sizes.sum() / 2.0 + sizes[..at].sum(), size: sizes[at] }
}

pub fn Ribbon.is_empty(self) -> Bool { @start.size == 0.0 }

pub fn Ribbon.outline(self) -> Text {
  (start, end) = ((@start.top + @start.size).to_fixed(1), (@end.top + @end.size).to_fixed(1))
  "{curve(@start.top, @end.top)} L100 {end} C50 {end} 50 {start} 0 {start} Z"
}

pub fn Ribbon.middle_line(self) -> Text {
  curve(@start.top + @start.size / 2.0, @end.top + @end.size / 2.0)
}

fn curve(from: F64, to: F64) -> Text {
  (start, end) = (from.to_fixed(1), to.to_fixed(1))
  "M0 {start} C50 {start} 50 {end} 100 {end}"
}
