# flashcast
A package that estimates the chance of recalling every flashcard today, and fills a limited study session with the reviews that should help most. It also updates strengths from the answers, and forecasts the coming workload. It reads no clock and saves nothing: your app passes the time, and keeps the cards.

Add it to a project with `stet add PATH/TO/THIS/FOLDER study/flashcast`.

```stet
import study/flashcast { Card, Deck }

fn main() {
  now = Clock.now()
  var deck = Deck.new()
  deck.put(Card {
    id: 1,
    direction: :forward,  // The other direction is another Card with the same id.
    difficulty: 5,
    strength: 24h * 3,
    last_review: now - 24h * 14,
    answer_time: 6s,
  })

  for review in deck.plan(now, 20m).reviews {
    updated = deck.record(review.prompt, :good, now)  // Save this card.
    Console.print("card {updated.id} is due again in {updated.strength / 24h} days")
  }

  for day in deck.forecast(now, 30, 20m) {
    if day.due > 0 { Console.print("{day.start}: {day.due} due, for {day.due_time}") }
  }
}
```
For a longer example, build the demo with `stet build demo/main.stet -o tmp/demo`, and run `tmp/demo`.

| Call | What it does |
|-|-|
| `put(card)` | Adds a card, or replaces the one with that id and direction. |
| `get(prompt)`, `remove(prompt)`, `cards()`, `size()` | A `Prompt` is an id and a direction. |
| `estimates(now)` | Returns every card's recall and score by SIMD, in the order of `cards()`. `plain_estimates` does the same without SIMD, and `card.recall(now)` does one card's recall. |
| `plan(now, budget)` | Returns a session of due cards. Add `:all_cards` to draw on those that aren't due yet too. |
| `record(prompt, answer, time)` | Takes `:forgot`, `:hard`, `:good` or `:easy`, and returns the card with its new strength and last review. |
| `forecast(now, days, daily_budget)` | For each day, says how many cards will be due, reviewed and remembered, and how long they'll take. |

A difficulty is from 1 (easiest) to 10, a strength from a minute to 100 years, an answering time above 0 and up to an hour, and a time from 1970 to early 4011. These keep the arithmetic in 32-bit lanes. Strengths and times are first rounded down to a minute. Anything else fails with a `Problem`, as does a negative budget, or an answer that's for an unknown card or older than its last review.

## The model
- **Recall** is `9s / (9s + t)`, at a time t after the last review. The strength s is how long it takes to fall to 90%, and then the card is *due*. A chance is a whole number out of `certain`, which is 65,536.
- **A good answer** multiplies s by `1 + (26 - 2 × difficulty) × (1 - recall)`. A hard one gains half as much, and an easy one half as much again. Forgetting leaves a quarter of s, but at most a week. Any answer leaves at least 12 hours.
- **The score** is how much a review now is expected to raise recall 30 days from now, for each minute of answering.
- **A session** takes cards from the highest score down. It skips any that no longer fits, or whose other direction it has.
- **The forecast** plays out a session every 24 hours, in which the learner forgets as many cards as the curve expects, and answers `:good` to the rest.

## Speed
These are for a million cards, on one core of an AMD EPYC. To time your own machine, build with `stet build bench/main.stet -o tmp/bench`, and run `tmp/bench`.

| | AVX-512 | AVX2 |
|-|-:|-:|
| Plain estimates | 20 ms | 20 ms |
| SIMD estimates | 1.0 ms | 1.8 ms |
| A 20-minute session | 0.9 ms | 1.4 ms |
| A 30-day forecast | 14 ms | 24 ms |

bench/morning.stet serves 1,000 learners in turn, with 24 million cards in all. With AVX-512 its calls take about 0.63 s: 190 ms to put the cards, 21 for estimates, 41 to plan, 21 to record and 360 to forecast. A million cards in both directions take about 35 bytes each, and a forecast about 11 more while it runs. With only one direction of each it's about 50, and the peak can be half as much again when the hash table grows.

A session doesn't score the whole deck. One cheap pass finds a ceiling on each card's score (ceilings.stet), and only the cards with the highest ceilings are copied to a shortlist and scored exactly. A forecast uses each shortlist for several days. If a card that was left out could have made a difference, the shortlist is made again, longer, so the answers are those of sorting every card.

Some inputs are slower:
- `put` takes about twice as long if a card's two directions don't come one after the other.
- The shortlist has most of the deck if most cards have the same score, or if a session's last seconds can only go to a card with a low one. A session then takes about five times as long as usual, and a forecast up to ten times, with about 50 more bytes a card.

## What's proved
**Sessions from `plan`**
- Every review is of one of the deck's cards, and is charged that card's answering time. Those times add up to no more than the budget.
- No session has two reviews of one card, in the same direction or in both.
- Each review is of the card with the highest score that still fits and isn't in the session in either direction, with ties going to the earlier one in `cards()`. So the reviews are in order of score. They're all due, unless you ask for `:all_cards`.
- No due card that fits in the time left is left out, unless the session has its other direction. With `:all_cards`, nor is any card whose score is above 0.
- Planning is refused only for a negative budget or a time that's out of range.

request.stet says this in terms of `cards()` and `plain_estimates`. The proof covers the whole fast path, including that no score is above a session's ceiling, and that every due card scores above 0.

**Recall and scores**
- `estimates`, which uses SIMD, gives exactly the numbers that `plain_estimates` does, for any time that's in range.
- Its recall is that of `card.recall`, and neither ever rises as time passes.
- Remembering a card never weakens it, and a better answer never leaves it weaker than a worse one would.

**The deck**
- `put` accepts just the cards that are within the limits above, and `get` then returns that card, rounded. A card that the deck returns loses nothing by being rounded again.
- `record` accepts an answer just if the deck has the card, and the time is in range and isn't before its last review. It changes only that card's strength and last review, and `get` then returns the updated card.
- After `remove`, the deck doesn't have the card, and the result says whether it did.
- All three leave every other card alone, and change nothing if they're refused. `cards()` has just the cards that `get` finds.
- `cards()` is in the order that they were added, except that `remove` moves the last card into the gap.

**Forecasts**
- A forecast is refused only for a negative budget or a day that's out of range. It has the days that you asked for, 24 hours apart, and no day's `review_time` is over the budget.
- A card that's left off a shortlist scores below the shortlist's cutoff at every time in the days that it's made for. How a forecast then uses the shortlist is only tested.

**No panics or hangs**
- `get`, `put`, `record`, `remove`, `estimates`, `plan` and `forecast` always finish without a panic, unless memory runs out, or `put` is called on a deck that already has 2^32 - 1 cards.

**Where the proofs stop**
- They take the formulas in memory.stet as the meaning of recall, strength and score.
- They're about the source code, and rely on the claims of Stet's own libraries, such as its sort. test/million.sh checks the built code on a million cards, with real vector instructions.

## What's only tested
- **That a forecast's numbers are exactly those of playing out each day.** They're compared with tests/plain.stet, which sorts the whole deck, on generated decks and on a million cards. That includes totals.stet's bounds on the sum of many cards' recall, which rest on a margin that isn't proved.
- That the hash table grows, and that ids which collide don't make its chains long.
- Which `Problem` a refused call fails with.
- That the fixed-point benefit is within half a percentage point of the real-valued one.
- The forecast's counts, against a simulated learner. She also remembers more with these sessions than by taking the most overdue cards first. She follows the same curve, so none of this shows that it fits real people.
