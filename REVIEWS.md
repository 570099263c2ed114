# Reviews

## 2027-01-08, at 633e424 (after starred cards)
**No new bug was found.** The cases below are for the owner to decide.

### What was tried
A separate program added the package with `stet add`, and was built with real vector instructions.
- **Answers.** 15,000 random decks of up to about 25,000 cards were compared with a new model that shares no code with the package, with and without AVX-512. They mixed puts, unseen cards, answers and removals, with many ties, negative and huge ids, reviews in the future, and dates near 1970 and 4011. Every list of cards, score, session (either pool, up to 400 stars) and forecast (up to 400 days) was the same.
- **Edges.** README.md's two programs, the demo, a budget that's a microsecond short, budgets of 0 and forever, the first and last moment in range, and a forecast of 700,000 days were all as described. On 1.8 million weak cards, the benefit was within 0.37 percentage points of the real-valued one.
- **Times.** Ten decks of a million studied and a million unseen cards, most of them built to defeat the shortlist, took at most 0.3 s for a session and 8 s for a year's forecast. Three dozen stars added about 3% to a 2 ms session, and 70% at worst. Patterned ids didn't slow the deck. A million tied cards made a session about eight times as slow, where README.md says five.

### For the owner to decide
Each of these was run, and the worst is first. NOTES.md names all but the last. Cards have difficulty 5, and a due one has a strength of 3 days and was last reviewed 14 days ago, unless the case says otherwise.
1. **A session can hold a card that can't be answered.** Card 1 (5 s) has a strength of 10 minutes, and a last review 2 minutes from now, as from a phone whose clock is fast. Card 2 (6 s) has a strength of 30 days, and has just fallen due. `plan(now, 6s, :all_cards)` gives card 1 alone, and `record` at `now` refuses its answer. With a minute, card 1 comes first, so a loop like README.md's would fail before it reached card 2. A star on such a card is ignored. Should `:all_cards` leave it out too?
2. **One answer with a wrong date hides a card.** A 10-day card is answered `:good` with a date that's a year ahead. That's accepted, and its strength becomes 138 days. A hundred days later it's in no session, even if starred, and still refuses answers. Only `put` mends it, and nothing prompts the app to. Should the app be told of such cards?
3. **An answer that's sent twice counts twice.** `:forgot` on a 10-day card leaves 60 hours, and the same call again leaves 15. An app that retries loses her progress. Should a repeat be ignored?
4. **A star can be dropped without a word.** With 60 s, and stars on a 40 s and a 30 s card, the second is left out. The rest of the time goes to a due card and an unseen one. Starring both directions of a word also gives only the first. Should the app be told?
5. **A due direction can wait for good.** Both directions are due, forward at 5 s and backward at 20 s, and she keeps forgetting the forward one. In 180 daily sessions of 20 minutes, the backward one is never shown. A star on a direction that isn't due also keeps the due one out, and she still gets unseen cards. Should the directions take turns?
6. **A card that's longer than every budget is never shown.** With a minute a day, a 2-minute unseen card is still waiting after a year. A 2-minute due card is left out too, and doesn't put her behind. Should the app be told?
7. **A short session may not be the most helpful one.** With 12 s, a 5 s card of 10 days that has just fallen due shuts out a due 12 s card that would help 1.6 times as much. Is best per minute first good enough?
8. **A negative `unseen_limit` stops the caller.** README.md says to pass what's left of a daily limit. If she has gone over it, as in `unseen_limit: 25 - done` with 26 done, the caller panics with "not a valid Size". A negative budget fails with a `Problem` instead. Should this too, or count as 0?

## 2027-01-08, at 7e56a06 (a second look at the same code)
**No bug was found in the package.** The cases below are new, and are for the owner to decide.

### What was tried
Separate programs added the package with `stet add`, and tried what the review above didn't.
- **The unproved margin in `remembered`.** 11 million decks were built with cards on the curve's steps, and chances that add up to exactly half a card over a whole number, or one part in 65,536 less. Every count was right, with and without AVX-512.
- **"The model".** On 5 million cards, with each answer, recall was within one part in 65,536 of README.md's formula, and the new strength within 5%. The worst was 36 minutes short on a card of about 12 hours.
- **Other builds.** 400 random decks gave the plain version's scores, sessions and forecasts as JavaScript, as Wasm (in a test), and with `--dev` and `--min`. A reloaded deck, asked for fewer days, gave the start of the same forecast. A build for ARM Linux succeeded, but wasn't run.
- **Callers.** Threads that shared one deck, and answered on their own copies, got the same answers as one thread. A caller's `stet release` passed. Every `Problem` was the right one, and printed properly, even at the ends of `Duration` and `Moment`.
- **Long use.** 20 million removals and puts at the sizes where the hash table grows, 5 million in the line, and 3 million among 60,000 ids of one bucket lost no card, and took under a microsecond each. Memory didn't pile up, and a million cards took what README.md says.
- **One argument at a time,** on a million cards. Budgets from 0 to 27 years, and a million stars, took at most 0.2 s. A forecast's time grew in step with its days, to 40 s for 100 years.

### For the owner to decide
Each of these was run, and the worst is first. "The course" is README.md's: 3,000 unseen cards, with 20 minutes and an `unseen_limit` of 15 each day.

9. **With `:all_cards`, a course stops after 24 days.** She does the course by `plan(now, 20m, :all_cards, 15)` every 24 hours, and answers `:good`. She has met 237 cards by day 24, and no more by day 365. Nothing is due on any of those 341 days, but cards that aren't due fill her time. It stops there too if she forgets as the curve expects. Without `:all_cards` she meets all 3,000 in 200 days. `forecast` takes no pool, so after that year it still says that the next day introduces 15. This follows rule 10 in NOTES.md, and the ticket for unseen cards asked for it, but README.md doesn't warn of it. Should first showings come before cards that aren't due?
10. **A card can miss its day by a minute.** She starts the course at the same time every day, and the app records each answer when she gives it. A card that's answered `:good` a minute into one session falls due a minute after the session two days later is planned, so it waits three days. The forecast dates every answer at its session's start, and says that day 3 has 15 reviews. She gets 2. Should a card that falls due during the session, or that day, count as due?
11. **A development build for Wasm fails.** On README.md's first program, `stet run --wasm` ends with "Stet couldn't compile this program (Offer%where…: it has no code). This is a bug in Stet." So does `stet build --lib wasm --dev` of a caller of `plan`. A caller of `estimates` alone runs. `--lib wasm` without `--dev`, `--target wasm32-wasip1`, `stet test --wasm` and a web page all build. The fault is the compiler's, so it isn't counted as a bug here. Should the package work around it?
12. **Within one minute, an older answer isn't refused.** A due card is answered `:forgot` at 10 seconds past the minute, and `:good` at 50. In that order they leave 18 hours. If the first arrives last, it's still accepted, since times are rounded down, and they leave 116 hours. Does that matter for an app that syncs?
13. **A card can't be saved as JSON as it is.** README.md says to save each card, but `is Json` on a record that holds a `Card` doesn't compile, because JSON has no form for a `Duration`. `is Bytes` works, and reads back the same. Should each app write its own record for JSON?
