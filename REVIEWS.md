# Reviews

## 2027-01-08, at 633e424 (after starred cards)
**No new bug was found.** The cases below are for the owner to decide.

### What was tried
A separate program added the package with `stet add`, and was built with real vector instructions.
- **Answers.** 15,000 random decks of up to about 25,000 cards were compared with a new model that shares no code with the package, with and without AVX-512. They mixed puts, unseen cards, answers and removals, with many ties, negative and huge ids, reviews in the future, and dates near 1970 and 4011. Every list of cards, score, session (either pool, up to 400 stars) and forecast (up to 400 days) was the same.
- **Edges.** README.md's two programs, the demo, a budget that's a microsecond short, budgets of 0 and forever, the first and last moment in range, and a forecast of 700,000 days were all as described. On 1.8 million weak cards, the benefit was within 0.37 percentage points of the real-valued one.
- **Times.** Ten decks of a million studied and a million unseen cards, most of them built to defeat the shortlist, took at most 0.3 s for a session and 8 s for a year's forecast. Three dozen stars added about 3% to a 2 ms session, and 70% at worst. Patterned ids didn't slow the deck. A million tied cards made a session about eight times as slow, where README.md says five.

### For the owner to decide
Each of these was run, and the worst is first. NOTES.md names all but the last. Cards have difficulty 5, and a due one has a strength of 3 days and was last reviewed 14 days ago, unless the case says otherwise.
1. **A session can hold a card that can't be answered.** Card 1 (5 s) has a strength of 10 minutes, and a last review 2 minutes from now, as from a phone whose clock is fast. Card 2 (6 s) has a strength of 30 days, and has just fallen due. `plan(now, 6s, :all_cards)` gives card 1 alone, and `record` at `now` refuses its answer. With a minute, card 1 comes first, so a loop like README.md's would fail before it reached card 2. A star on such a card is ignored. Should `:all_cards` leave it out too?
2. **One answer with a wrong date hides a card.** A 10-day card is answered `:good` with a date that's a year ahead. That's accepted, and its strength becomes 138 days. A hundred days later it's in no session, even if starred, and still refuses answers. Only `put` mends it, and nothing prompts the app to. Should the app be told of such cards?
3. **An answer that's sent twice counts twice.** `:forgot` on a 10-day card leaves 60 hours, and the same call again leaves 15. An app that retries loses her progress. Should a repeat be ignored?
4. **A star can be dropped without a word.** With 60 s, and stars on a 40 s and a 30 s card, the second is left out. The rest of the time goes to a due card and an unseen one. Starring both directions of a word also gives only the first. Should the app be told?
5. **A due direction can wait for good.** Both directions are due, forward at 5 s and backward at 20 s, and she keeps forgetting the forward one. In 180 daily sessions of 20 minutes, the backward one is never shown. A star on a direction that isn't due also keeps the due one out, and she still gets unseen cards. Should the directions take turns?
6. **A card that's longer than every budget is never shown.** With a minute a day, a 2-minute unseen card is still waiting after a year. A 2-minute due card is left out too, and doesn't put her behind. Should the app be told?
7. **A short session may not be the most helpful one.** With 12 s, a 5 s card of 10 days that has just fallen due shuts out a due 12 s card that would help 1.6 times as much. Is best per minute first good enough?
8. **A negative `unseen_limit` stops the caller.** README.md says to pass what's left of a daily limit. If she has gone over it, as in `unseen_limit: 25 - done` with 26 done, the caller panics with "not a valid Size". A negative budget fails with a `Problem` instead. Should this too, or count as 0?
