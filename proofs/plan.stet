// Why the best session from a shortlist is the best from the whole deck.

part of planner

pub spec fn is_request_for(request: Request, prompts: Prompts, sheet: Sheet, now: Minute) -> Bool {
  request.cards.size == sheet.size()
    and prompts.size() == sheet.size()
    and 0s <= request.now - (Moment.epoch() + 1m * now) < 1m
    and every at in 0..sheet.size() {
      request.cards[at] == to_card(prompts.prompt_at(at), sheet.get(at))
        and request.scores[at] == sheet.get(at).score(now)
    }
}

// The menu offers the request's cards that are at these positions, and is right about the rest.
spec fn is_menu_for(menu: Menu, request: Request, positions: [u32]) -> Bool {
  positions.size == menu.offers.size
    and shortlist.is_rising(positions)
    and 0 <= request.micros_left() - 1000 * menu.budget_ms < 1000
    and (every i, at in positions {
      at < request.cards.size
        and 1000 * menu.offer(i).ms == request.cards[at].answer_time.micros()
        and (menu.offer(i).score > 0) == request.is_in_pool(at)
        and (menu.offer(i).score <= 0 or menu.offer(i).score == request.scores[at])
        and menu.shows([], menu.offer(i).pair) == has_id(request.held, request.cards[at].id)
    })
    and (every i, a in positions {
      every j, b in positions {
        (menu.offer(i).pair == menu.offer(j).pair) == (request.cards[a].id == request.cards[b].id)
      }
    })
    and every at, card in request.cards {
      if request.is_in_pool(at) and not (any listed in positions { listed == at }) {
        request.scores[at] < menu.floor
          and menu.quickest_unlisted is some(ms)
          and 1000 * ms <= card.answer_time.micros()
      }
    }
}

spec fn are_reviews_of(
  reviews: [Review],
  picks: [u32],
  request: Request,
  positions: [u32],
) -> Bool {
  reviews.size == picks.size and every k, pick in picks {
    pick < positions.size and request.is_review_of(reviews[k], positions[pick])
  }
}

proof fn pool_has_scores(request: Request, prompts: Prompts, sheet: Sheet, now: Minute, at: Size) {
  require is_request_for(request, prompts, sheet, now), at < sheet.size()

  spec score = sheet.get(at).score_in_pool(now, request.pool)

  claim (score > 0) == request.is_in_pool(at) and (score == 0 or score == request.scores[at])

  if sheet.get(at).is_due(now) { memory.due_card_has_a_score(sheet.get(at), now) }
}

proof fn shortlist_makes_a_menu(
  request: Request,
  prompts: Prompts,
  sheet: Sheet,
  now: Minute,
  list: Shortlist,
  budget_ms: Int,
  held: [u32],
) {
  require is_request_for(request, prompts, sheet, now), list.pool == request.pool
  require list.is_from(sheet, prompts.pair_numbers),
    list.bounds_the_rest(sheet, now),
    shortlist.is_rising(list.positions)
  require 0 <= request.micros_left() - 1000 * budget_ms < 1000
  require are_pairs_of(held, request.held, prompts)

  claim is_menu_for(list.menu(now, budget_ms, held), request, list.positions)

  // The planner tells cards apart by their pairs, and the learner by their ids.
  pairs_go_by_id(prompts)
  prove every at in 0..sheet.size() {
    score = sheet.get(at).score_in_pool(now, list.pool)
    (score > 0) == request.is_in_pool(at) and (score == 0 or score == request.scores[at])
  } by {
    pool_has_scores(request, prompts, sheet, now, at)
  }
}

proof fn times_agree(
  menu: Menu,
  picks: [u32],
  request: Request,
  reviews: [Review],
  positions: [u32],
) {
  require is_menu_for(menu, request, positions), are_reviews_of(reviews, picks, request, positions)

  claim total_micros(reviews) == 1000 * (menu.budget_ms - menu.left_ms(picks))
}

proof fn choices_agree(
  menu: Menu,
  picks: [u32],
  request: Request,
  reviews: [Review],
  positions: [u32],
) {
  require is_menu_for(menu, request, positions), are_reviews_of(reviews, picks, request, positions)

  claim if menu.is_full(picks) { request.is_full(reviews) }
  claim every next, at in positions {
    if menu.is_best_next(picks, next) { request.is_best_next(reviews, at) }
  }

  times_agree(menu, picks, request, reviews, positions)

  // An unlisted card that could be added holds the pick to the floor, and is below that itself.
  prove every at in 0..request.cards.size {
    if request.could_add(reviews, at) and not (any listed in positions { listed == at }) {
      menu.might_add_unlisted(picks) and request.scores[at] < menu.floor
    }
  }
}

proof fn sessions_agree(
  menu: Menu,
  picks: [u32],
  request: Request,
  reviews: [Review],
  positions: [u32],
) {
  require is_menu_for(menu, request, positions), are_reviews_of(reviews, picks, request, positions)
  require menu.is_best_first(picks), menu.is_full(picks)

  claim request.is_best_first(reviews) and request.is_full(reviews)

  prove every count, next in picks { request.is_best_next(reviews[..count], positions[next]) } by {
    choices_agree(menu, picks[..count], request, reviews[..count], positions)
  }
}
