// The sets that a member is offered. The search only proposes them. The report prints from an
// Offers, which can't hold a set that breaks a rule.
part proofs/offers

import ./copies { Seen, are_copies }
import ./dice { Die, highest, lowest }
import ./effects { Chance, Effect }
import ./request { Request }
import ./sorting { in_order, one_sorted_order }
import ./tolerance { Tenths, is_chance_of, keeps, tolerance_needed }
import ./totals { has_same_odds, same_odds }

pub type Offers {
  pub readonly request: Request,
  pub readonly sets: Set<List<Die>> = Set(),
  // The least --within that would admit a set that's been turned down.
  pub readonly nearest: Tenths? = none,
  kept: List<(Effect, Chance)>,  // The original's chance of each effect that's to be kept.
  seen: Seen,                    // With --distinct, the original and each offer.
}
  claim every set in @sets { same_odds(set, @request.original) }
  claim every set in @sets { fits_blanks(set, @request) }
  claim every set in @sets { within_limits(set, @request) }
  claim every set in @sets { set.is_sorted() }
  claim not @sets.has(in_order(@request.original))
  claim every set in @sets { is_near(set, @request, @request.within) }
  claim if @nearest is some(needed) {
    needed > @request.within and some_set_needs(needed, @request)
  }
  claim @kept.map(pair => pair.0) == @request.keep
  claim every pair in @kept { is_chance_of(pair.1, pair.0, @request.original) }
  claim if @request.distinct {
    every set in @sets { not are_copies(set, @request.original) }
  }
  claim if @request.distinct {
    every set in @sets {
      every other in @sets { other == set or not are_copies(set, other) }
    }
  }
  claim if @request.distinct {
    @seen.has(@request.original) and every set in @sets { @seen.has(set) }
  }

pub spec fn fits_blanks(set: [Die], request: Request) -> Bool {
  set.size == request.count and every die in set {
    request.blanks.get(die.size) is some(available)
      and set.count(other => other.size == die.size) <= available
  }
}

pub spec fn within_limits(set: [Die], request: Request) -> Bool {
  every die in set {
    every label in die {
      label >= request.min and if request.max is some(top) { label <= top }
    }
  }
}

pub spec fn is_near(set: [Die], request: Request, tenths: Int) -> Bool {
  every effect in request.keep { keeps(set, request.original, effect, tenths) }
}

// There's a set that meets the request with this tolerance, and not with a tenth less.
pub spec fn some_set_needs(tenths: Int, request: Request) -> Bool {
  any set: List<Die> {
    same_odds(set, request.original)
      and fits_blanks(set, request)
      and within_limits(set, request)
      and is_near(set, request, tenths)
      and not is_near(set, request, tenths - 1)
  }
}

pub fn Offers.new(take request: Request) -> Offers {
  kept = request.keep.map(effect => (effect, effect.chance(request.original)))
  var seen = Seen.new()
  if request.distinct { _ = seen.add(request.original) }
  Offers { request, kept, seen }
}

// What became of a set that was proposed.
pub type Verdict =
  | added
  | not_new  // It's the original or an earlier offer, or with --distinct a copy of one.
  | too_far  // It moves a kept chance by more than --within.

// Of copies, the first to be proposed is the one that's offered.
pub fn Offers.propose(edit self, dice: [Die]) -> Verdict {
  claim identical(@request, old @request)
  claim every set in old @sets { @sets.has(set) }
  claim if succeeds
      and is_near(in_order(dice), @request, @request.within)
      and not @request.distinct {
    @sets.has(in_order(dice)) or is_permutation(dice, @request.original)
  }

  // No set that's been turned down would pass with less than the nearest.
  claim if succeeds
      and not is_near(in_order(dice), @request, @request.within)
      and in_order(dice) != in_order(@request.original) {
    @nearest is some(least) and not is_near(in_order(dice), @request, least - 1)
  }

  claim if (old @nearest) is some(before) { @nearest is some(least) and least <= before }
  claim if succeeds and result == :too_far {
    not is_near(in_order(dice), @request, @request.within)
  }

  set = in_order(dice)
  if set == in_order(@request.original) or @sets.has(set) { return :not_new }
  needed = tolerance_needed(set, @kept, proof_only(@request.original))
  if needed > @request.within {
    if not (@nearest is some(least) and least <= needed) {
      check(set, @request)
      @nearest = needed
    }

    return :too_far
  }

  if @request.distinct and not @seen.add(set) { return :not_new }
  check(set, @request)
  @sets.add(set)
  :added
}

fn check(set: [Die], request: Request) {
  if not has_same_odds(set, request.original) { panic("the search keeps every total's chance") }
  if not can_be_made(set, request) { panic("the search keeps to the blanks and the limits") }
}

fn can_be_made(set: [Die], request: Request) -> Bool {
  claim result == (fits_blanks(set, request) and within_limits(set, request))

  for die in set {
    available = request.blanks.get(die.size) else return false
    if set.count(other => other.size == die.size) > available { return false }
    if lowest(die) < request.min { return false }
    if request.max is some(top) and highest(die) > top { return false }
  }

  set.size == request.count
}
