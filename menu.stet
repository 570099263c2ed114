// The rule for choosing a session, for proofs. It knows nothing of batches, keys or vectors.

// A card as a session sees it. A score of 0 rules it out, and its two directions share a `pair`.
pub spec data Offer { score: Int, ms: u32, pair: Int }

// The cards that a session is chosen from. Any that aren't listed score less than `floor`, and
// take at least `quickest_unlisted`. A session is a list of picks, which are indexes into `offers`.
// They follow any cards that it already holds, which have the pairs in `held` and leave
// `budget_ms`.
pub spec data Menu {
  offers: List<Offer>,
  held: List<u32>,
  budget_ms: Int,
  floor: Int,
  quickest_unlisted: u32?,
}

pub spec fn Menu.offer(self, at: Int) -> Offer {
  if 0 <= at < @offers.size { @offers[at] } else { Offer { score: 0, ms: 0, pair: -1 } }
}

pub spec fn Menu.left_ms(self, picks: [u32]) -> Int { @budget_ms - picks.sum(at => @offer(at).ms) }

pub spec fn Menu.shows(self, picks: [u32], pair: Int) -> Bool {
  (any other in @held { other == pair }) or any at in picks { @offer(at).pair == pair }
}

pub spec fn Menu.could_add(self, picks: [u32], at: Int) -> Bool {
  @offer(at).score > 0 and @offer(at).ms <= @left_ms(picks) and not @shows(picks, @offer(at).pair)
}

pub spec fn Menu.might_add_unlisted(self, picks: [u32]) -> Bool {
  @quickest_unlisted is some(ms) and ms <= @left_ms(picks)
}

pub spec fn Menu.ranks_before(self, a: Int, b: Int) -> Bool {
  @offer(a).score > @offer(b).score or (@offer(a).score == @offer(b).score and a < b)
}

pub spec fn Menu.is_best_next(self, picks: [u32], next: Int) -> Bool {
  opaque
  @could_add(picks, next)
    and (every at in 0..@offers.size { not (@could_add(picks, at) and @ranks_before(at, next)) })
    and (@offer(next).score >= @floor or not @might_add_unlisted(picks))
}

// Each pick was the best card that could be added to those before it.
pub spec fn Menu.is_best_first(self, picks: [u32]) -> Bool {
  opaque
  every count, next in picks { @is_best_next(picks[..count], next) }
}

pub spec fn Menu.is_full(self, picks: [u32]) -> Bool {
  not @might_add_unlisted(picks) and every at in 0..@offers.size { not @could_add(picks, at) }
}

pub proof fn picking(menu: Menu, picks: [u32], next: u32) {
  require menu.is_best_first(picks), menu.is_best_next(picks, next)

  claim menu.is_best_first(picks + [next])
  claim menu.left_ms(picks + [next]) == menu.left_ms(picks) - menu.offer(next).ms
  claim every pair: Int {
    menu.shows(picks + [next], pair) == (menu.shows(picks, pair) or pair == menu.offer(next).pair)
  }

  claim every at in 0..menu.offers.size {
    if menu.could_add(picks + [next], at) { menu.could_add(picks, at) and at != next }
  }
}

pub proof fn picks_are_offered(menu: Menu, picks: [u32]) {
  require menu.is_best_first(picks)

  claim every at in picks { at < menu.offers.size }
}
