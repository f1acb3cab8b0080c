// The whole search. It shares the factors out into groupings, and places each grouping by choosing
// the numbers that its dice count from. Every grouping is placed once before any is placed again,
// since raising one die and lowering another makes a less unusual set.
part proofs/search

import ./blanks { for_each_choice }
import ./copies { Signature, signature }
import ./dice { Die, highest_total, lowest_total }
import ./factoring { Factoring }
import ./groupings { Groupings }
import ./offers { Offers, Verdict, fits_blanks, within_limits }
import ./ones { forecaster_for }
import ./placements { Bounds }
import ./request { Request }
import ./sharing { may_share_out }
import ./totals { reaches_extremes, same_odds }

// Finds every set, or `wanted` of them if there are more.
pub fn find_offers(request: Request, factoring: Factoring, wanted: Int) -> Offers {
  require wanted >= 1
  claim if succeeds { identical(result.request, request) }

  var search = Search { offers: Offers.new(request), bounds: Bounds.new(request), wanted }
  if find_obstacle(request, factoring) is none {
    search.propose_sets(request, factoring) catch Enough(_) {}
  }

  take search.offers
}

type Search { offers: Offers, bounds: Bounds, wanted: Int }

// Ends a search early.
type Enough {}

fn Search.propose_sets(edit self, request: Request, factoring: Factoring) {
  groupings = Groupings.new(request, factoring, @bounds.width())
  if not may_share_out(factoring, groupings.patterns, request.count) { return }

  // For --keep ones on dice with no slack, one pass with a forecast finds every set that passes.
  // But if none does, the nearest may be one that it skipped, so the search starts over.
  if forecaster_for(request, factoring, groupings.patterns) is some(forecaster) {
    groupings.for_each(forecaster, grouping => @place_once(grouping.dice))
    if not @offers.sets.is_empty() { return }
  }

  if not @bounds.has_slack(request.count) {
    // Every die has to count from --min, so one pass finds every set.
    groupings.for_each(forecaster: none, grouping => @place_once(grouping.dice))
  } else if request.keep.is_empty() {
    @place_twice_from_memory(groupings)
  } else {
    @place_twice_by_searching(groupings)
  }
}

// Without --keep nearly every grouping makes an offer, so there are few enough to remember.
fn Search.place_twice_from_memory(edit self, groupings: Groupings) {
  var remembered = List<List<Die>>()
  groupings.for_each(forecaster: none, grouping => {
    remembered.push(grouping.dice)
    @place_once(grouping.dice)
  })

  for dice in remembered { _ = @place_every_way(dice) }
}

// --keep can turn down more groupings than memory holds, so the second pass finds them afresh.
fn Search.place_twice_by_searching(edit self, groupings: Groupings) {
  groupings.for_each(forecaster: none, grouping => @place_once(grouping.dice))

  // Copies have the same chances. So a copy of an earlier grouping is only worth placing if that
  // one was near enough.
  var near = Set<Signature>()
  groupings.for_each(forecaster: none, grouping => {
    if groupings.is_later_copy(grouping) and not near.has(signature(grouping.dice)) { return }
    near_sets = @place_every_way(grouping.dice)
    if near_sets > 0 { near.add(signature(grouping.dice)) }
  })
}

fn Search.place_once(edit self, dice: [Die]) { _ = @collect(@bounds.first_placement(dice)) }

// Returns how many of the sets were near enough for --keep.
fn Search.place_every_way(edit self, dice: [Die]) -> Int {
  bounds = @bounds
  var near_sets = 0
  bounds.for_each_placement(dice, set => {
    if @collect(set) != :too_far { near_sets += 1 }
  })

  near_sets
}

fn Search.collect(edit self, set: [Die]) -> Verdict {
  verdict = @offers.propose(set)
  if @offers.sets.size >= @wanted { fail Enough {} }
  verdict
}

// A reason that no set can exist, however the factors are grouped.
pub type Obstacle = too_few_blanks | min_too_high | max_too_low | wrong_shapes(weight: Int)

// No dice at all meet the request, and not just none that the search could find.
pub spec fn is_impossible(request: Request) -> Bool {
  every set: List<Die> {
    not (same_odds(set, request.original)
      and fits_blanks(set, request)
      and within_limits(set, request))
  }
}

pub fn find_obstacle(request: Request, factoring: Factoring) -> Obstacle? {
  claim if result is some(:too_few_blanks | :min_too_high | :max_too_low) {
    is_impossible(request)
  } by {
    obstacles_are_real(request)
  }

  if request.blanks.values().sum() < request.count { return :too_few_blanks }
  if request.count * request.min > lowest_total(request.original) { return :min_too_high }
  if request.max is some(top) and request.count * top < highest_total(request.original) {
    return :max_too_low
  }

  weight = factoring.weight()
  for_each_choice(request.blanks, request.count, weight, _ => { fail Enough {} }) catch Enough(_) {
    return none
  }

  :wrong_shapes(weight)
}
