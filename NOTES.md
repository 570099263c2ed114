# Notes

## Open questions
- A negative number of `days` for a forecast stops the app with "not a valid Size", as when it counts the days to an exam that has passed. Should that count as 0, as a negative limit does, or be refused?

## Rules that must always hold
1. A session never takes longer, by my usual answering times and the learning times of its first showings, than the time I said I have. Nor does a day of a forecast.
2. A session never shows me a card twice, in the same direction or in both, counting first showings too. Nor does a day of a forecast.
3. My chance of recalling a card never rises while I leave it alone.
4. The SIMD scores are exactly those of the plain fixed-point version.
5. After my starred cards, a session goes on with the reviews that help most per minute, and leaves out no due card that it still had time for, unless it has that card's other direction. But in a practice session whose ordinary session has a first showing, the due reviews all come before the extra ones.
6. Remembering a card never weakens it, and a better answer never leaves it weaker than a worse one would.
7. An answer changes only the card that I answered, and a refused call changes nothing.
8. A session only shows me cards that are in my deck. It counts a studied card at its answering time, and an unseen one at its learning time.
9. Putting a card stores it, removing one takes it out, and neither changes any other card.
10. New material never costs me a starred review, or leaves a due card unreviewed in both directions, and I get none while I'm behind. A session's reviews are those that I'd have had without it, except in a practice session whose ordinary session has a first showing. That has the ordinary session's reviews, and extra ones in the time that's left.
11. No session or forecast day introduces more unseen cards than my limit. A negative limit counts as 0, and no limit crashes my app.
12. A card is either unseen or studied, never both, and adding an unseen card never wipes out my progress.
13. Unseen cards wait in the order that they were added. However one leaves the line, the rest keep their order.
14. The starred reviews in my session come before everything else, in the order that I gave.
15. Starring a card changes nothing in my deck, and with no stars my session is chosen by the other rules alone.
16. I can answer every card in my session, at the time that it was planned for.
17. Asking for practice never costs me a first showing.

## Other rules
- Recall follows the power curve in README.md. The constants that change a strength after an answer were chosen by hand, and aren't fitted to real learners.
- "Help most" is the rise in the chance of recalling a card 30 days from now, for each minute of answering. Cards are taken greedily in that order, so a session isn't always the best possible packing of its time: a 5 s card can shut out a 12 s card that would help nearly twice as much.
- A studied card that isn't due is only in a session if it's starred, or the app asks for such cards.
- A second `:forgot` weakens a card again, even in the same minute: a 10-day card goes to 60 hours, and then to 15. So does an answer that's sent twice.
- A card's two directions don't take turns. Unless one is starred, the higher score wins, even if that leaves the other out for months. But an extra review never takes the place of its due or unseen other direction.
- A card whose last review is in the future is estimated as just reviewed, but is in no session. It uses no time, and doesn't keep out its other direction. It refuses answers until then, unless the app corrects it with `put`.
- Times and strengths are rounded down to a minute. Answering and learning times are rounded up to a millisecond.
- An answer changes neither the card's difficulty nor its usual answering time. Those are the app's to set.
- No answer takes a strength above 100 years.
- A card that's answered in under a second is scored as if it took a second, but a session charges its real time.
- Of two cards with the same score, the one that's earlier in the deck goes first. Removing a studied card moves the last one into its place.
- If a practice session's ordinary session has no first showing, an unstarred card that isn't due competes on its score like any other. So it can crowd out a due card, or stand in for its own slower due direction, and leave time for a first showing after all.
- Each direction counts as a card in `size()`, in a forecast and against the limit on unseen cards. Answering one direction doesn't change the other, which may be in the very next session.
- A learner is behind if a session's reviews leave out both directions of a due card that's no longer than the whole budget. Starred reviews count among them, so stars that crowd out a due card put her behind. A star that only keeps out its own due other direction doesn't.
- A star is passed over if its card doesn't fit what's left, or an earlier star has put it in the session in either direction. The app isn't told, and later stars still get their turn.
- A star that's ignored or passed over uses no time, and doesn't keep out its card's other direction.
- An unseen card that doesn't fit what's left, or whose other direction is in the session, is passed over. It keeps its place and uses none of the limit, so one that's longer than every budget waits for good.
- A first answer gives a strength of 12 hours, 1 day, 2 days or 5 days, from `:forgot` to `:easy`, whatever the difficulty. The card needn't have been in a session.
- Adding an unseen card that's already waiting keeps its place. One that was removed and is added again goes to the back.
- An unseen card that's both out of range and already studied is refused for being out of range.
- In a forecast, an introduced card is answered `:good`, and adds nothing to the expected forgetting. From the next day it competes for reviews like any studied card.
