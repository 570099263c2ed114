# flashcast
flashcast is a Stet package for study apps. When a learner has more overdue flashcards than she has time for, it estimates her chance of recalling each one, and fills her session with the reviews that should help most. It also paces the cards that she hasn't seen yet, updates each card from her answers, and forecasts her coming workload.

The package reads no clock and saves nothing. Your app passes in the time, and keeps the cards.

## Your first session
Create a project and add the package, with the path of this folder in place of `PATH/TO/flashcast`.

```sh
stet new app tool empty
cd app
stet add PATH/TO/flashcast study/flashcast
```

Replace src/main.stet with the program below. It puts one overdue card in a deck, plans a 20-minute session, records her answer, and forecasts the next 30 days.

```stet
import study/flashcast { Card, Deck }

fn main() {
  now = Clock.now()
  var deck = Deck.new()
  deck.put(Card {
    id: 1,
    direction: :forward,  // The other direction is another Card with the same id.
    difficulty: 5,
    strength: 24h * 3,
    last_review: now - 24h * 14,
    answer_time: 6s,
  })

  for review in deck.plan(now, 20m).reviews {
    updated = deck.record(review.prompt, :good, now)  // Save this card.
    Console.print("card {updated.id} is due again in {updated.strength / 24h} days")
  }

  for number, day in deck.forecast(now, 30, 20m) {
    if day.due > 0 { Console.print("in {number} days: {day.due} due, for {day.due_time}") }
  }
}
```

Then run `stet run`, which prints this:

```text
card 1 is due again in 19 days
in 20 days: 1 due, for 6s
```

Every example on this page is a whole program that runs in the same way, and its output follows it. For a longer one, run `stet run demo/main.stet` in this folder.

## Cards and the deck
A `Card` is one direction of a flashcard that she has *studied*. Its *strength* is how long her chance of recalling it takes to fall to 90%, and once that long has passed since its last review, the card is *due*. An `UnseenCard` has never been shown, and waits in the deck's *line*. A `Prompt` is an id and a direction, and names a card of either kind.

| Call | What it does |
|-|-|
| `put(card)` | Adds a studied card, or replaces the studied or unseen one with that id and direction. |
| `add_unseen(card)` | Adds a card at the back of the line. If it's already waiting, this replaces its details and keeps its place. |
| `remove(prompt)` | Removes a studied or an unseen card, and says whether the deck had it. |
| `get(prompt)`, `cards()`, `size()` | Find, list and count the studied cards. The list is in the order that they were first put or answered, except that `remove` moves the last card into the gap. |
| `unseen_cards()` | Lists the line in order. A card leaves it when it's answered, put or removed. |
| `estimates(now)` | Returns every studied card's recall and score by SIMD, in the order of `cards()`. `plain_estimates` does the same without SIMD, and `card.recall(now)` gives one card's recall. |
| `plan(now, budget, pool, unseen_limit, stars)` | Returns a session, and changes nothing. The last three arguments are optional. |
| `record(prompt, answer, time)` | Takes `:forgot`, `:hard`, `:good` or `:easy`, and returns the card with its new strength and last review. Its difficulty and answering time are your app's to set. |
| `forecast(now, days, daily_budget, unseen_limit)` | Describes each of the coming days, and changes nothing. The limit is optional. |

A difficulty is from 1 (easiest) to 10, a strength from a minute to 100 years, an answering or learning time above 0 and up to an hour, and a time from 1970 to early 4011. Strengths and times are first rounded down to a minute, and answering and learning times are rounded up to a millisecond.

A value that's out of range fails with a `Problem`. So does a negative budget, an unseen card that's already studied, or an answer that's for an unknown card or older than its last review.

## The rules of a session
A session's `reviews` list its cards in the order that she should see them. It's filled in three steps.

1. **Starred cards come first,** in the order of `stars`, even if they aren't due or were only just reviewed. A star is ignored unless it's on a studied card, so the list may be out of date, and a starred unseen card waits its turn in line.
2. **The cards of the pool come next,** from the highest *score* down. A card's score is how much a review should help, for each minute that it takes. A tie goes to the card that's earlier in `cards()`. In an *ordinary* session the pool is `:due_cards`, which is the default. In a *practice* session it's `:all_cards`, where any card that scores above 0 competes, and may crowd out a due one.
3. **First showings of unseen cards come last,** in line order, up to the `unseen_limit`. That's 0 unless you give one, and a negative limit counts as 0. She gets none while she's *behind*, which is when the first two steps leave out both directions of a due card that's no longer than the whole budget. So stars can put her behind.

At every step, a card is passed over for any of these reasons:
- It doesn't fit what's left of the budget. A studied card counts at its answering time, and an unseen one at its learning time.
- The session already has it, in either direction.
- Its last review is in the future.

A card that's passed over uses no time and none of the limit, and doesn't keep out its other direction. An unseen one keeps its place in line. Later cards still get their turn, and your app isn't told, so look in `reviews` to see which made it.

**Practice never costs her a first showing,** and that makes one exception to the steps. If the same request with `:due_cards` would give a first showing, the practice session has all the cards of that ordinary session. Step 2 then fills the time that's left with *extra reviews* of cards that aren't due, which go just before the first showings.

### Starting a course
Add the course's cards in the order that she should meet them, and say how many each session may introduce. A first showing has `is_first_showing` set, and its learning time as its `answer_time`.

```stet
import study/flashcast { Deck, UnseenCard }

fn main() {
  now = Clock.now()
  var deck = Deck.new()
  for id in 0..3000 {
    deck.add_unseen(UnseenCard {
      id,
      direction: :forward,
      difficulty: 5,
      answer_time: 5s,
      learning_time: 20s,  // How long its first showing takes.
    })
  }

  reviews = deck.plan(now, 20m, unseen_limit: 15).reviews
  Console.print("{reviews.count(review => review.is_first_showing)} cards are new today")
  for review in reviews {
    _ = deck.record(review.prompt, :good, now)  // Save this card. It's a studied one now.
  }

  Console.print("{deck.unseen_cards().size} to go")  // Save these too, in this order.

  for day in deck.forecast(now + 24h, 30, 20m, unseen_limit: 15).last_items(2) {
    Console.print("{day.introduced} of {day.unseen} unseen cards, for {day.learning_time}")
  }
}
```

```text
15 cards are new today
2985 to go
15 of 2565 unseen cards, for 300s
15 of 2550 unseen cards, for 300s
```

The limit is for one session, and the deck doesn't count what was introduced. For a daily limit over several sessions, pass what's left of it, even if she has gone over.

### Practicing, and starring cards
Here card 1 is due, cards 2 and 3 aren't, and card 4 is unseen. Stars are for one session, as before a quiz, and the deck doesn't keep them.

```stet
import study/flashcast { Card, Deck, Prompt, Session, UnseenCard }

fn show(title: Str, session: Session) {
  Console.print("{title}: {session.reviews.map(review => review.prompt.id)} in {session.time}")
}

fn main() {
  now = Clock.now()
  var deck = Deck.new()
  for (id, days_ago) in [(1, 14), (2, 8), (3, 5)] {
    last_review = now - 24h * days_ago
    deck.put(Card { id, difficulty: 5, strength: 24h * 10, last_review, answer_time: 6s })
  }

  deck.add_unseen(UnseenCard { id: 4, difficulty: 5, answer_time: 5s, learning_time: 20s })

  stars = [Prompt { id: 3, direction: :forward }]
  show("ordinary", deck.plan(now, 20m, unseen_limit: 15))
  show("practice", deck.plan(now, 20m, :all_cards, unseen_limit: 15))
  show("starred", deck.plan(now, 20m, unseen_limit: 15, stars: stars))
}
```

```text
ordinary: [1, 4] in 26s
practice: [1, 2, 3, 4] in 38s
starred: [3, 1, 4] in 32s
```

## Forecasts
A forecast plays out an ordinary session with no stars, now and every 24 hours. In it the learner forgets as many cards as the model expects, and answers `:good` to the rest, and to each card that's introduced.

Each `Day` has its `start`, and says how many cards are `remembered`, `due` and `unseen` before its session, and how long the due ones would take (`due_time`). Its session has so many `reviews` and cards `introduced`, and takes `review_time + learning_time` in all.

## What your app has to look after
- **An answer that's sent twice counts twice.** One `:forgot` takes a 10-day card to 60 hours, and the same call again takes it to 15. If your app retries, it has to drop the repeats.
- **Answers within one minute count in the order that they're sent,** since their times are rounded down. An older answer is only refused if it's from an earlier minute, so an app that syncs should sort its answers first.
- **An answer that's dated in the future hides its card until then.** The card is in no session, even if it's starred, and refuses earlier answers. Nothing tells your app. To mend it, `put` the card with the right strength and last review.
- **A card that's longer than every budget is never shown,** whether it's due or unseen, and nothing tells your app of that either.
- **A forecast's `days` mustn't be negative,** as it would be if you counted to an exam that has passed. It's a `Size`, so a negative one panics in your code, before the call.

### When to date an answer
A card counts as due only if it's due by the session's start, since the package can't know when she'll next study. The forecast dates every answer at its session's start. If your app dates each one when she gives it, a card can fall due a few minutes into a later session, and wait for the one after. So the forecast can promise reviews a day before she gets them. In the course above, studied at the same time daily, it says that day 3 has 15 reviews, and she gets 2.

When sessions are 24 hours apart, dating answers at the session's start avoids this. Pass `record` the same time that you passed `plan`, as the examples here do.

### Saving and loading
To load a deck, `put` the studied cards and `add_unseen` the others in their saved order. A card that has been studied since is refused with `:already_studied`, so adding a course again can't wipe out her progress.

A `Card` has no JSON form, because a `Duration` has none, and the same goes for an `UnseenCard`. A record that's saved with `is Bytes` can hold them as they are. For JSON, your app needs a record of its own:

```stet
import json { Json }
import study/flashcast { Card }

data SavedCard is Json {
  id: Int,
  is_forward: Bool,
  difficulty: Int,
  strength_ms: Int,
  last_review: Moment,
  answer_ms: Int,
}

fn to_json(card: Card) -> Text {
  json.encode(SavedCard {
    id: card.id,
    is_forward: card.direction is :forward,
    difficulty: card.difficulty,
    strength_ms: card.strength.ms(),
    last_review: card.last_review,
    answer_ms: card.answer_time.ms(),
  })
}

fn from_json(text: Str) -> Card {
  saved = json.decode<SavedCard>(text)
  Card {
    id: saved.id,
    direction: if saved.is_forward { :forward } else { :backward },
    difficulty: saved.difficulty,
    strength: Duration.from_ms(saved.strength_ms),
    last_review: saved.last_review,
    answer_time: Duration.from_ms(saved.answer_ms),
  }
}

fn main() {
  card = Card { id: 1, difficulty: 5, strength: 72h, last_review: Moment.epoch(), answer_time: 6s }
  Console.print("reads back the same: {from_json(to_json(card)) == card}")
}
```

```text
reads back the same: true
```

## The model
- **Recall** is `9s / (9s + t)`, for a strength s, at a time t after the last review. A chance is a whole number out of `certain`, which is 65,536.
- **A good answer** multiplies s by `1 + (26 - 2 × difficulty) × (1 - recall)`. A hard one gains half as much, and an easy one half as much again. Forgetting leaves a quarter of s, but at most a week. Any answer leaves at least 12 hours, and at most 100 years.
- **A first answer** sets s to 12 hours for `:forgot`, 1 day for `:hard`, 2 days for `:good` and 5 days for `:easy`, whatever the difficulty.
- **The score** is how much a review now is expected to raise recall 30 days from now, for each minute of answering.

These constants were chosen by hand, and aren't fitted to real learners.

## What's proved
Stet's prover has checked the following for every input. For the exact statements, start with the claims in flashcast.stet and laws.stet, and the session's rules in request.stet.

**Sessions**
- `plan` gives exactly the session that "The rules of a session" describes, for ordinary and practice sessions alike. That's proved of the fast code that it really runs.
- In particular, a session never runs over its budget, repeats a card, or has both directions of one.
- Each of its cards is in the deck, and `record` accepts an answer to it that's dated at the time that the session was planned for.
- Planning is refused only for a negative budget or a time that's out of range.

**Recall and scores**
- `estimates`, which uses SIMD, gives exactly the numbers that `plain_estimates` does, for any time that's in range.
- A card's recall is the same from `estimates` and `card.recall`, and never rises as time passes without a review.
- Remembering a card never weakens it. A better answer never leaves it weaker than a worse one would, and that goes for a first answer too.

**The deck**
- `put` accepts a card if it's within the limits above, and refuses any other. `get` then returns that card, rounded. Saving a card and loading it again doesn't change it.
- `add_unseen` accepts a card if it's within the limits and isn't studied, and refuses any other. The card, rounded, goes to the back of the line, or keeps its place if it was waiting.
- `record` accepts an answer if the deck has the card, and the time is in range and isn't before that card's last review. It refuses any other.
- An answer changes only a studied card's strength and last review. It makes an unseen card a studied one, with the same difficulty and answering time, and the first strength above. `get` then returns the updated card.
- After `remove`, the deck doesn't have the card, and the result says whether it did.
- These four calls leave every other card alone, and change nothing if they're refused.
- No card is both studied and unseen. `put`, `record` and `remove` take their card out of the line, and the rest keep their order.
- `cards()` lists the cards that `get` finds, in the order given above.

**Forecasts**
- A forecast is refused only for a negative budget or a day that's out of range. It has the days that you asked for, 24 hours apart.
- No day reports more study time (`review_time + learning_time`) than the budget, or more cards `introduced` than the limit. That a day's numbers are right is only tested.

**No panics or hangs**
- `get`, `put`, `add_unseen`, `unseen_cards`, `record`, `remove`, `estimates`, `plan` and `forecast` always finish without a panic, unless memory runs out. The one exception is `put` or `add_unseen` on a full deck, which has 2^32 - 1 cards, studied and unseen together.
- That holds for any `Int` as the `unseen_limit`.

**Where the proofs stop**
- They don't say that a session is the best possible use of its time. Taking the best card per minute first can shut out a slower card that would help more.
- They take recall, strength and score from the formulas in memory.stet. That those are the formulas under "The model" is only tested.
- They're about the source code, and rely on the claims of Stet's own libraries, such as its sort. test/million.sh checks the built code on a million cards, with real vector instructions.

## What's only tested
- **A forecast's numbers are those of playing out each day** by the rules of a session. Tests compare them with tests/plain.stet, which sorts the whole deck, on generated decks and on a million cards. That includes `remembered`, whose fast sum in totals.stet rests on a rounding margin that isn't proved.
- The line's empty slots don't pile up, and a long line is quick to add and answer.
- The hash table grows, and ids that collide don't make its chains long.
- The examples on this page print what it shows (test/builds.sh).
- An app's development builds for WebAssembly and JavaScript run, and print what the native one does (test/builds.sh).
- A refused call fails with the right `Problem`.
- The fixed-point benefit of a review is within half a percentage point of the real-valued one.
- A forecast's counts are close to what happens to a simulated learner. She also remembers more with these sessions than by taking the most overdue cards first. She follows the same curve, so none of this shows that it fits real people.

To check the proofs and run the tests, run `stet prove --thorough` and `stet test --thorough --scripts` in this folder.

## Speed
These times are for a million cards, on one core of an AMD EPYC. To time your own machine, run `stet build bench/main.stet -o tmp/bench` in this folder, and then `tmp/bench`.

| | AVX-512 | AVX2 |
|-|-:|-:|
| Plain estimates | 20 ms | 20 ms |
| SIMD estimates | 1.0 ms | 1.6 ms |
| A 20-minute session | 0.8 ms | 1.3 ms |
| The same, if all the cards have one score | 7 ms | 7 ms |
| The same, if nine in ten tie for the best score | 35 ms | 40 ms |
| A 30-day forecast | 13 ms | 21 ms |
| The same, on either deck of tied cards | 125 ms | 175 ms |

bench/morning.stet serves 1,000 learners in turn, with 24 million cards in all. With AVX-512 its calls take about 0.63 s: 190 ms to put the cards, 21 for estimates, 41 to plan, 21 to record and 360 to forecast. A million cards in both directions take about 35 bytes each, and a forecast about 11 more while it runs. With only one direction of each it's about 50, and the peak can be half as much again when the hash table grows.

A star costs one lookup, so a session with a few dozen takes about as long as one with none. Adding 100,000 unseen cards and answering each in order takes 10 to 30 ms.

A session doesn't score the whole deck. One cheap pass finds a *ceiling* on each card's score (ceilings.stet), and only the cards with the highest ceilings are copied to a *shortlist* and scored exactly. A forecast uses each shortlist for several days. If a card that was left out could have made a difference, the shortlist is made again, longer, so the answers are those of sorting every card.

Some inputs are slower:
- The shortlist has most of the deck if most cards tie for the best score, which takes about 50 more bytes a card. If all the cards tie, a session takes about eight times as long as usual with AVX-512, and five times with AVX2. If nine in ten do, it takes 30 to 45 times as long. A forecast takes up to ten times as long on those decks.
- The shortlist also has most of the deck if a session's last seconds can only go to a card with a low score.
- A practice session takes about ten times as long as usual if no card is due for a month.
- With an `unseen_limit`, a session or a forecast's day may read the whole deck to see if she's behind, and the whole line for a card that fits. Each takes a few milliseconds for a million cards. A forecast that introduces cards also copies the deck, and makes a shortlist each day, so it can take ten times as long.
- A practice session that may introduce cards plans the ordinary session first, so it takes about as long as the two together.
- `put` takes about twice as long if a card's two directions don't come one after the other.
