# flashcast
A package that estimates the chance of recalling every flashcard today, and fills a limited study session with the reviews that should help most. It also paces unseen cards, updates strengths from the answers, and forecasts the coming workload. It reads no clock and saves nothing: your app passes the time, and keeps the cards.

Add it to a project with `stet add PATH/TO/THIS/FOLDER study/flashcast`.

```stet
import study/flashcast { Card, Deck }

fn main() {
  now = Clock.now()
  var deck = Deck.new()
  deck.put(Card {
    id: 1,
    direction: :forward,  // The other direction is another Card with the same id.
    difficulty: 5,
    strength: 24h * 3,
    last_review: now - 24h * 14,
    answer_time: 6s,
  })

  for review in deck.plan(now, 20m).reviews {
    updated = deck.record(review.prompt, :good, now)  // Save this card.
    Console.print("card {updated.id} is due again in {updated.strength / 24h} days")
  }

  for day in deck.forecast(now, 30, 20m) {
    if day.due > 0 { Console.print("{day.start}: {day.due} due, for {day.due_time}") }
  }
}
```
For a longer example, build the demo with `stet build demo/main.stet -o tmp/demo`, and run `tmp/demo`.

| Call | What it does |
|-|-|
| `put(card)` | Adds a studied card, or replaces the studied or unseen one with that id and direction. |
| `add_unseen(card)`, `unseen_cards()` | Adds an `UnseenCard` to the line, and lists the line in order. |
| `get(prompt)`, `remove(prompt)`, `cards()`, `size()` | A `Prompt` is an id and a direction. `remove` works on unseen cards too, but the others, like `estimates`, only cover studied ones. |
| `estimates(now)` | Returns every card's recall and score by SIMD, in the order of `cards()`. `plain_estimates` does the same without SIMD, and `card.recall(now)` does one card's recall. |
| `plan(now, budget)` | Returns a session of due cards. Add `:all_cards` to practice those that aren't due yet too, an `unseen_limit` to introduce unseen ones, and `stars` to open with cards that she chose. |
| `record(prompt, answer, time)` | Takes `:forgot`, `:hard`, `:good` or `:easy`, and returns the card with its new strength and last review. |
| `forecast(now, days, daily_budget)` | For each day, says how many cards will be due, reviewed and remembered, and how long they'll take. It takes an `unseen_limit` too. |

A difficulty is from 1 (easiest) to 10, a strength from a minute to 100 years, an answering or learning time above 0 and up to an hour, and a time from 1970 to early 4011. These keep the arithmetic in 32-bit lanes. Strengths and times are first rounded down to a minute. Anything else fails with a `Problem`, as does a negative budget, an unseen card that's already studied, or an answer that's for an unknown card or older than its last review.

## Starting a course
Add the course's cards in the order that she should meet them, and say how many each session may introduce. Without an `unseen_limit`, none is.

```stet
import study/flashcast { Deck, UnseenCard }

fn main() {
  now = Clock.now()
  var deck = Deck.new()
  for id in 0..3000 {
    deck.add_unseen(UnseenCard {
      id,
      direction: :forward,
      difficulty: 5,
      answer_time: 5s,
      learning_time: 20s,  // How long its first showing takes.
    })
  }

  for review in deck.plan(now, 20m, unseen_limit: 15).reviews {
    if review.is_first_showing { Console.print("card {review.prompt.id} is new") }
    _ = deck.record(review.prompt, :good, now)  // Save this card. It's a studied one now.
  }

  Console.print("{deck.unseen_cards().size} to go")  // Save these too, in this order.

  for day in deck.forecast(now + 24h, 30, 20m, unseen_limit: 15) {
    Console.print("{day.introduced} of {day.unseen} unseen cards, for {day.learning_time}")
  }
}
```
- **Reviews come first,** and in an ordinary session they're the same as with no unseen cards. If they leave out both directions of a due card that's no longer than the whole budget, she's *behind*, and nothing is introduced.
- **Otherwise first showings follow them** in `reviews`, in line order. Each has `is_first_showing` set, and its learning time as its `answer_time`. A card that doesn't fit, or whose other direction is in the session, keeps its place and uses none of the limit.
- **The limit is for one session.** Planning changes nothing, and the deck doesn't count what was introduced. For a daily limit over several sessions, pass what's left of it. A negative limit counts as 0, in forecasts too, so it's no trouble if she has gone over.
- **A card leaves the line** when it's answered, put or removed. Adding one that's still waiting replaces its details, and keeps its place.
- **To load a deck,** `put` the studied cards and `add_unseen` the others in their saved order. A card that has been studied since is refused with `:already_studied`, so adding a course again can't wipe out her progress.
- **A forecast's day** has `unseen`, counted before its session, `introduced` and `learning_time`. Its other numbers only cover studied cards, so the whole session takes `review_time + learning_time`.

## Practice
A *practice* session asks for cards that aren't due too. Its *ordinary* session is the same request without `:all_cards`.

```stet
session = deck.plan(now, 20m, :all_cards, unseen_limit: 15)
```
- **If the ordinary session has a first showing,** the practice session has all of its cards, and extra reviews get only the time that's left. The order is stars, the other due reviews, extra reviews, and first showings.
- **Extra reviews** are of cards that aren't due and score above 0, highest first. One is passed over if it doesn't fit, or the session has that card in either direction, even as a first showing.
- **If the ordinary session has no first showing,** cards that score above 0 compete for the time after the stars, whether or not they're due.

## Starring cards
To go over some cards before a quiz, pass their prompts to `plan` as `stars`.

```stet
stars = [Prompt { id: 3, direction: :forward }, Prompt { id: 4, direction: :backward }]
session = deck.plan(now, 20m, stars: stars)
```
- **Starred cards open the session,** in the list's order, even if they aren't due or were only just reviewed. Each is an ordinary review, at its usual answering time. The other reviews share the time that's left, and first showings come last.
- **A session still never runs over, or shows a card twice.** A star is passed over if its card doesn't fit what's left, or is already in the session in either direction. Later stars still get their turn. To see which made it, look in `reviews`.
- **The list may be out of date.** A star is ignored if the deck has no such studied card, or its last review is in the future. A starred unseen card waits its turn in line.
- **Stars can put her behind,** if they leave no time for a due card. Then no unseen card is introduced.
- **Stars are for one session.** The deck doesn't keep them, and `forecast` doesn't take them.

## The model
- **Recall** is `9s / (9s + t)`, at a time t after the last review. The strength s is how long it takes to fall to 90%, and then the card is *due*. A chance is a whole number out of `certain`, which is 65,536.
- **A good answer** multiplies s by `1 + (26 - 2 × difficulty) × (1 - recall)`. A hard one gains half as much, and an easy one half as much again. Forgetting leaves a quarter of s, but at most a week. Any answer leaves at least 12 hours.
- **A first answer** sets s to 12 hours for `:forgot`, 1 day for `:hard`, 2 days for `:good` and 5 days for `:easy`.
- **The score** is how much a review now is expected to raise recall 30 days from now, for each minute of answering.
- **A session** takes cards from the highest score down. It skips any that no longer fits, whose other direction it has, or whose last review is in the future.
- **The forecast** plays out a session every 24 hours, in which the learner forgets as many cards as the curve expects, and answers `:good` to the rest, and to each card that's introduced.

## When to date an answer
A card counts as due only if it's due by the session's start, since the package can't know when she'll next study. The forecast dates every answer at its session's start. If your app dates each one when she gives it, a card can fall due a few minutes into a later session, and wait for the one after. So the forecast can promise reviews a day before she gets them. In the course above, studied at the same time daily, it says that day 3 has 15 reviews, and she gets 2.

When sessions are 24 hours apart, dating answers at the session's start avoids this. Pass `record` the same time that you passed `plan`, as the examples here do.

## Speed
These are for a million cards, on one core of an AMD EPYC. To time your own machine, build with `stet build bench/main.stet -o tmp/bench`, and run `tmp/bench`.

| | AVX-512 | AVX2 |
|-|-:|-:|
| Plain estimates | 20 ms | 20 ms |
| SIMD estimates | 1.0 ms | 1.8 ms |
| A 20-minute session | 0.9 ms | 1.4 ms |
| A 30-day forecast | 14 ms | 24 ms |

bench/morning.stet serves 1,000 learners in turn, with 24 million cards in all. With AVX-512 its calls take about 0.63 s: 190 ms to put the cards, 21 for estimates, 41 to plan, 21 to record and 360 to forecast. A million cards in both directions take about 35 bytes each, and a forecast about 11 more while it runs. With only one direction of each it's about 50, and the peak can be half as much again when the hash table grows.

A session doesn't score the whole deck. One cheap pass finds a ceiling on each card's score (ceilings.stet), and only the cards with the highest ceilings are copied to a shortlist and scored exactly. A forecast uses each shortlist for several days. If a card that was left out could have made a difference, the shortlist is made again, longer, so the answers are those of sorting every card.

A star costs one lookup, so a session with a few dozen takes about as long as one with none.

Adding 100,000 unseen cards and answering each in order takes about 30 ms.

Some inputs are slower:
- With an `unseen_limit`, a session or a forecast's day may read the whole deck to see if she's behind, and the whole line for a card that fits. Each takes a few milliseconds for a million cards. A forecast that introduces cards also copies the deck, and makes a shortlist each day, so it can take ten times as long.
- A practice session that may introduce cards plans the ordinary session first, so it takes about as long as two sessions.
- `put` takes about twice as long if a card's two directions don't come one after the other.
- The shortlist has most of the deck if most cards have the same score, or if a session's last seconds can only go to a card with a low one. A session then takes about five times as long as usual, and a forecast up to ten times, with about 50 more bytes a card.

## What's proved
**Sessions from `plan`**

A session has starred reviews, then other reviews, and then first showings of unseen cards.
- It never takes longer than the budget, counting each review at its card's answering time, and each first showing at its learning time.
- It only has cards from the deck, and never has one twice, in the same direction or in both.
- `record` accepts an answer to each of its cards, dated at the time that it was planned for. So it has no card whose last review is in the future.
- It opens with the starred cards, in the order given. A star is skipped only if the deck has no such studied card, its last review is in the future, it doesn't fit the time that's left, or the session already has it in either direction.
- If it has a first showing, it reviews one direction of every due card that's no longer than the budget. It has no more first showings than the limit.
- Planning is refused only for a negative budget or a time that's out of range.

In an ordinary session, or a practice session whose ordinary session has no first showing:
- Each of the other reviews is of the due card with the highest score that still fits, and isn't yet in the session in either direction. A tie goes to the earlier one in `cards()`. With `:all_cards`, any card whose score is above 0 competes too, unless its last review is in the future.
- Those reviews go on until no such card is left.
- The reviews are those that she'd have had with an `unseen_limit` of 0, whatever is in the line.
- She gets no first showing while she's behind. Otherwise she gets the unseen cards in line order, up to the limit. One is skipped only if it doesn't fit, or the session has its other direction.

A practice session whose ordinary session has a first showing is that session, with any extra reviews just before the first showings.
- So asking for practice never costs her a first showing.
- Each extra review is of the card with the highest score above 0 that still fits, isn't from the future, and isn't in the session in either direction. Ties are as above, and they go on until no such card is left.

These hold for the fast code that `plan` runs, shortlist and all. The claims in flashcast.stet and request.stet state them exactly.

**Recall and scores**
- `estimates`, which uses SIMD, gives exactly the numbers that `plain_estimates` does, for any time that's in range.
- A card's recall is the same from `estimates` and `card.recall`, and never rises as time passes without a review.
- Remembering a card never weakens it. A better answer never leaves it weaker than a worse one would, and that goes for a first answer too.

**The deck**
- `put` accepts a card if it's within the limits above, and refuses any other. `get` then returns that card, rounded. Saving a card and loading it again doesn't change it.
- `add_unseen` accepts a card if it's within the limits and isn't studied, and refuses any other. The card, rounded, goes to the back of the line, or keeps its place if it was waiting.
- `record` accepts an answer if the deck has the card, and the time is in range and isn't before that card's last review. It refuses any other.
- An answer changes only a studied card's strength and last review. It makes an unseen card a studied one, with the same difficulty and answering time, and the first strength above. `get` then returns the updated card.
- After `remove`, the deck doesn't have the card, and the result says whether it did.
- These four calls leave every other card alone, and change nothing if they're refused.
- No card is both studied and unseen. `put`, `record` and `remove` take their card out of the line, and the rest keep their order.
- `cards()` lists the cards that `get` finds, in the order that they were first put or answered, except that `remove` moves the last card into the gap.

**Forecasts**
- A forecast is refused only for a negative budget or a day that's out of range. It has the days that you asked for, 24 hours apart.
- No day reports more study time (`review_time + learning_time`) than the budget, or more cards `introduced` than the limit. That a day's numbers are right is only tested.

**No panics or hangs**
- `get`, `put`, `add_unseen`, `unseen_cards`, `record`, `remove`, `estimates`, `plan` and `forecast` always finish without a panic, unless memory runs out. The one exception is `put` or `add_unseen` on a full deck, which has 2^32 - 1 cards, studied and unseen together.
- That holds for any `Int` as the `unseen_limit`. Keeping a forecast's `days` from being negative is your app's job. It's a `Size`, so a negative one panics in your code, before the call.

**Where the proofs stop**
- They don't say that a session is the best possible use of its time. Taking the best card per minute first can shut out a slower card that would help more.
- They take recall, strength and score from the formulas in memory.stet. That those are the formulas under "The model" is only tested.
- They're about the source code, and rely on the claims of Stet's own libraries, such as its sort. test/million.sh checks the built code on a million cards, with real vector instructions.

## What's only tested
- **That a forecast's numbers are exactly those of playing out each day** by the rules for sessions, such as no card twice in a day, and no unseen card while she's behind. They're compared with tests/plain.stet, which sorts the whole deck, on generated decks and on a million cards. That includes `remembered`, whose fast sum in totals.stet rests on a rounding margin that isn't proved.
- That the line's empty slots don't pile up, and how long a long line takes.
- That the hash table grows, and that ids which collide don't make its chains long.
- That an app's development builds for WebAssembly and JavaScript run, and print what the native one does (test/builds.sh).
- Which `Problem` a refused call fails with.
- That the fixed-point benefit is within half a percentage point of the real-valued one.
- The forecast's counts, against a simulated learner. She also remembers more with these sessions than by taking the most overdue cards first. She follows the same curve, so none of this shows that it fits real people.
