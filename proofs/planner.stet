// What's true of a planner while it fills a session.

part of planner

// The menu has the shortlist's cards, whatever has since happened to their scores.
spec fn describes(menu: Menu, list: Shortlist) -> Bool {
  menu.offers.size == list.pairs.size
    and menu.floor == list.floor
    and menu.quickest_unlisted == list.quickest_left_out
    and every at, pair in list.pairs {
      menu.offer(at).pair == pair and menu.offer(at).ms == list.cards.sheet().answer_ms[at]
    }
}

spec fn blanks_are_out(list: Shortlist) -> Bool {
  every at in list.pairs.size..list.cards.size { list.scores[at] == 0 }
}

spec fn in_running(scores: [u32]) -> Int { scores.count(score => score > 0) }

spec fn is_shown(shown: [u64], pair: u32) -> Bool {
  opaque
  pair / 64 < shown.size and has_bit(shown[pair / 64], pair % 64)
}

// The session is right so far, and no card that it could still use is out of the running.
spec fn is_partway(menu: Menu, chosen: [u32], left_ms: Int, shown: [u64], scores: [u32]) -> Bool {
  menu.is_best_first(chosen)
    and left_ms == menu.left_ms(chosen)
    and (every pair: u32 { is_shown(shown, pair) == menu.shows(chosen, pair) })
    and menu.offers.size <= scores.size
    and every at in 0..menu.offers.size {
      scores[at] == menu.offer(at).score or (scores[at] == 0 and not menu.could_add(chosen, at))
    }
}

// `ranked` is the scores that the keys were made from, and `scores` has since lost some.
proof fn next_key_is_best(
  menu: Menu,
  chosen: [u32],
  keys: [u64],
  done: Size,
  ranked: [u32],
  scores: [u32],
  floor: u32,
) {
  require done < keys.size, ranking.are_best(keys, ranked, floor), floor > 0
  require menu.offers.size <= ranked.size, menu.offers.size <= scores.size
  require every at in 0..menu.offers.size {
    (ranked[at] == 0 or ranked[at] == menu.offer(at).score)
      and (not menu.could_add(chosen, at) or (scores[at] > 0 and ranked[at] > 0))
  }

  require every i in 0..done { scores.get(ranking.position_of(keys[i])) == 0 }
  require floor == menu.floor or not menu.might_add_unlisted(chosen)
  require menu.could_add(chosen, ranking.position_of(keys[done]))

  claim menu.is_best_next(chosen, ranking.position_of(keys[done]))
}

proof fn nothing_is_shown(shown: [u64]) {
  require every word in shown { word == 0 }

  claim every pair: u32 { not is_shown(shown, pair) }
}

spec fn are_pairs_of(pairs: [u32], reviews: [Review], prompts: Prompts) -> Bool {
  every at, pair in prompts.pair_numbers {
    pairs.has(pair) == has_id(reviews, prompts.prompt_at(at).id)
  }
}

spec fn take_as_long(menu: Menu, picks: [u32], reviews: [Review]) -> Bool {
  reviews.size == picks.size and every k, pick in picks {
    reviews[k].answer_time.micros() == 1000 * menu.offer(pick).ms
  }
}

// Each pick could be added to those before it, so each of their reviews can.
proof fn picks_fit(menu: Menu, picks: [u32], reviews: [Review], budget: Budget) {
  require menu.is_best_first(picks),
    take_as_long(menu, picks, reviews),
    1000 * menu.budget_ms <= budget.micros()
  require every j, a in picks {
    every k, b in picks {
      if reviews[j].prompt.id == reviews[k].prompt.id { menu.offer(a).pair == menu.offer(b).pair }
    }
  }

  claim all_fit(reviews, budget)
  claim total_micros(reviews) == 1000 * (menu.budget_ms - menu.left_ms(picks))
}
