// All of a night's teams together. The gaps are measured from this, so that none can be left out.
import ./beach { Beach, Marker }
import ./clock { Span }
import ./walk { Leg, Walk }

// The legs are worked out once, since every marker needs them.
pub type Patrols { pub readonly beach: Beach, pub readonly walks: List<Walk>, legs: List<Leg> }
  claim are_legs_of(@legs, @walks, @beach.spacing)

spec fn are_legs_of(legs: [Leg], walks: [Walk], spacing: Int) -> Bool {
  has_no_others = every leg in legs {
    any walk in walks {
      any stop in 0..walk.stops.size { leg.leads_to(stop, walk, spacing) }
    }
  }

  has_no_others and every walk in walks {
    every stop in 0..walk.stops.size {
      any leg in legs { leg.leads_to(stop, walk, spacing) }
    }
  }
}

pub fn Patrols.new(beach: Beach, take walks: List<Walk>) -> Patrols {
  claim result.beach == beach and result.walks == old walks

  legs = walks.flat_map(walk => walk.legs(beach.spacing))
  Patrols { beach, walks, legs }
}

// Some team is at this marker for just the time of `pass`.
pub spec fn Patrols.pass(self, marker: Int, pass: Span) -> Bool {
  opaque

  any walk in @walks {
    any stop in 0..walk.stops.size { walk.passes(stop, marker, @beach.spacing, pass) }
  }
}

// These are in no order, and a pass comes twice where one leg ends and the next begins.
pub fn Patrols.visits_to(self, marker: Marker) -> List<Span> {
  claim every visit in result { @pass(marker, visit) and visit.from <= visit.to }
  claim every pass: Span {
    if @pass(marker, pass) { result.has(pass) }
  }

  @legs.filter_map(leg => leg.visit(marker))
}

// During the night, some team goes between this marker and the next higher one.
pub spec fn Patrols.cross(self, marker: Int, night: Span) -> Bool {
  opaque

  any walk in @walks {
    any stop in 0..walk.stops.size { walk.crosses(stop, marker, @beach.spacing, night) }
  }
}

pub fn Patrols.walk_sand_above(self, marker: Marker, night: Span) -> Bool {
  claim result == @cross(marker, night)

  @legs.any(leg => leg.walks_sand_above(marker, night))
}
