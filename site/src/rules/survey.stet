// The bounds of every blank, in a network whose junctions can all balance.
import ./bounds { Bounds, bounds_of }
import ./network { Link, Units, is_balanced }
import ./trial { Trial }

pub type Survey {
  pub readonly links: List<Link>,
  // One way to fill every blank, which is never shown.
  pub readonly example: List<Units>,
  // There's one for each flow, but a reading's means nothing.
  pub readonly bounds: List<Bounds>,
}
  claim @bounds.size == @links.size and is_balanced(@links, @example)
  claim every flow, link in @links {
    if link.typed is none { @bounds[flow].are_exact(@links, flow, @example) }
  }

pub fn Survey.new(links: [Link], example: [Units]) -> Survey {
  proved require is_balanced(links, example)
  claim result.links == links and result.example == example

  trial = Trial.from(links, example)
  var bounds = List<Bounds>()
  for flow, link in links {
    bounds.push(if link.typed is none { bounds_of(links, trial, flow) } else { Bounds {} })
  }

  Survey { links, example, bounds }
}

// It's none if the balances allow the blank more than one value.
pub fn Survey.only_value(self, blank: Size) -> Int? {
  require blank < @links.size

  guess = @example[blank]
  if @bounds[blank].allow_only(guess) { guess } else { none }
}
