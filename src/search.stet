// The whole search: patterns, then blanks, then groupings, then placements.
part proofs/search

import ./blanks { for_each_choice }
import ./copies { Signature, signature }
import ./dice { Die, highest_total, lowest_total }
import ./factoring { Factoring }
import ./groupings { Groupings }
import ./offers { Offers, Verdict, fits_blanks, within_limits }
import ./ones { forecaster_for }
import ./placements { for_each_placement }
import ./request { Request }
import ./sharing { may_share_out }
import ./totals { reaches_extremes, same_odds }

// A reason that no set can exist, however the factors are grouped.
pub type Obstacle = too_few_blanks | min_too_high | max_too_low | wrong_shapes(weight: Int)

// Ends a search early.
type Enough {}

// No dice at all meet the request, and not just none that the search could find.
pub spec fn is_impossible(request: Request) -> Bool {
  every set: List<Die> {
    not (same_odds(set, request.original)
      and fits_blanks(set, request)
      and within_limits(set, request))
  }
}

pub fn find_obstacle(request: Request, factoring: Factoring) -> Obstacle? {
  claim if result is some(:too_few_blanks | :min_too_high | :max_too_low) {
    is_impossible(request)
  } by {
    obstacles_are_real(request)
  }

  if request.blanks.values().sum() < request.count { return :too_few_blanks }
  if request.count * request.min > lowest_total(request.original) { return :min_too_high }
  if request.max is some(top) and request.count * top < highest_total(request.original) {
    return :max_too_low
  }

  weight = factoring.weight()
  for_each_choice(request.blanks, request.count, weight, _ => { fail Enough {} }) catch Enough(_) {
    return none
  }

  :wrong_shapes(weight)
}

// Finds every set, or `wanted` of them if there are more. Each grouping is offered once before any
// is offered again, since raising one die and lowering another makes a less unusual set.
pub fn find_offers(request: Request, factoring: Factoring, wanted: Int) -> Offers {
  require wanted >= 1
  claim if succeeds { identical(result.request, request) }

  var offers = Offers.new(request)
  if find_obstacle(request, factoring) is not none { return offers }
  propose_sets(edit offers, request, factoring, wanted) catch Enough(_) {}
  offers
}

fn propose_sets(edit offers: Offers, request: Request, factoring: Factoring, wanted: Int) {
  low = factoring.lowest_total
  ceiling = request.max else (highest_total(request.original) - (request.count - 1) * request.min)
  groupings = Groupings.new(request, factoring, width: ceiling - request.min)
  if not may_share_out(factoring, groupings.patterns, request.count) { return }

  // A forecast skips no set that passes. But if none does, the nearest may be one that it skipped.
  if forecaster_for(request, factoring, groupings.patterns) is some(forecaster) {
    groupings.for_each(forecaster, grouping => {
      _ = collect(edit offers, first_placement(grouping.dice, low, request.min, ceiling), wanted)
    })

    if not offers.sets.is_empty() { return }
  }

  // --keep can turn down more groupings than memory holds, so with it they're found twice.
  var remembered = List<List<Die>>()
  groupings.for_each(forecaster: none, grouping => {
    if request.keep.is_empty() { remembered.push(grouping.dice) }
    _ = collect(edit offers, first_placement(grouping.dice, low, request.min, ceiling), wanted)
  })

  // If every die has to count from --min, there's no other placement.
  if request.count * request.min == low { return }
  if request.keep.is_empty() {
    for grouping in remembered {
      for_each_placement(grouping, low, request.min, ceiling, set => {
        _ = collect(edit offers, set, wanted)
      })
    }

    return
  }

  // Copies have the same chances. So a copy of an earlier grouping is only worth placing if that
  // one was near enough.
  var near = Set<Signature>()
  groupings.for_each(forecaster: none, grouping => {
    if groupings.is_later_copy(grouping) and not near.has(signature(grouping.dice)) { return }
    for_each_placement(grouping.dice, low, request.min, ceiling, set => {
      if collect(edit offers, set, wanted) != :too_far { near.add(signature(grouping.dice)) }
    })
  })
}

fn collect(edit offers: Offers, set: [Die], wanted: Int) -> Verdict {
  verdict = offers.propose(set)
  if offers.sets.size >= wanted { fail Enough {} }
  verdict
}

type Placed { set: List<Die> }

fn first_placement(grouping: [Die], low: Int, floor: Int, ceiling: Int) -> List<Die> {
  for_each_placement(grouping, low, floor, ceiling, set => { fail Placed { set } }) catch placed {
    return placed.set
  }

  panic("with no obstacle, every grouping of narrow enough patterns can be placed")
}
