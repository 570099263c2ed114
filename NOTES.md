# Notes

## Rules that must always hold
1. Neither a session nor a day of a forecast takes longer than the time I said I have. A studied card counts at its answering time, and an unseen one at its learning time.
2. Neither shows me a card twice, in the same direction or in both, counting first showings too.
3. Neither introduces more unseen cards than my limit. A negative limit counts as 0, and no limit crashes my app.
4. Every card in my session is in my deck, and I can answer it at the time that the session was planned for.
5. My starred reviews come before everything else, in the order that I gave. Starring a card changes nothing in my deck.
6. The other reviews are those that help most per minute, and are the same as with no unseen cards. The one exception is that practice never costs me a first showing: if my ordinary session has one, my practice session has all its cards, and extra reviews follow the due ones in the time that's left.
7. A session leaves out no due card that it still had time for, unless it has that card's other direction. Unseen cards never cost me a starred review, or leave a due card unreviewed in both directions, and I get none while I'm behind.
8. My chance of recalling a card never rises while I leave it alone.
9. The SIMD scores are exactly those of the plain fixed-point version.
10. Remembering a card never weakens it, and a better answer never leaves it weaker than a worse one would.
11. Putting a card stores it, and removing one takes it out. Neither those nor an answer changes any other card, and a refused call changes nothing.
12. A card is either unseen or studied, never both, and adding an unseen card never wipes out my progress.
13. Unseen cards wait in the order that they were added. However one leaves the line, the rest keep their order.

## Other rules
- Recall follows the power curve in README.md. The constants that change a strength after an answer were chosen by hand, and aren't fitted to real learners.
- "Help most" is the rise in the chance of recalling a card 30 days from now, for each minute of answering. Cards are taken greedily in that order, so a session isn't always the best possible packing of its time: a 5 s card can shut out a 12 s card that would help nearly twice as much.
- A studied card that isn't due is only in a session if it's starred, or the app asks for such cards.
- A second `:forgot` weakens a card again, even in the same minute: a 10-day card goes to 60 hours, and then to 15. So does an answer that's sent twice.
- A card's two directions don't take turns. Unless one is starred, the higher score wins, even if that leaves the other out for months. But an extra review never takes the place of its due or unseen other direction.
- A card whose last review is in the future is estimated as just reviewed, but is in no session. It uses no time, and doesn't keep out its other direction. It refuses answers until then, unless the app corrects it with `put`.
- Times and strengths are rounded down to a minute. Answering and learning times are rounded up to a millisecond.
- An answer changes neither the card's difficulty nor its usual answering time. Those are the app's to set.
- No answer takes a strength above 100 years.
- A card that's answered in under a second is scored as if it took a second, but a session charges its real time.
- Of two cards with the same score, the one that's earlier in the deck goes first. Removing a studied card moves the last one into its place.
- If a practice session's ordinary session has no first showing, an unstarred card that isn't due competes on its score like any other. So it can crowd out a due card, or stand in for its own slower due direction, and leave time for a first showing after all.
- Each direction counts as a card in `size()`, in a forecast and against the limit on unseen cards. Answering one direction doesn't change the other, which may be in the very next session.
- A learner is behind if a session's reviews leave out both directions of a due card that's no longer than the whole budget. Starred reviews count among them, so stars that crowd out a due card put her behind. A star that only keeps out its own due other direction doesn't.
- A star is passed over if its card doesn't fit what's left, or an earlier star has put it in the session in either direction. The app isn't told, and later stars still get their turn.
- A star that's ignored or passed over uses no time, and doesn't keep out its card's other direction.
- An unseen card that doesn't fit what's left, or whose other direction is in the session, is passed over. It keeps its place and uses none of the limit, so one that's longer than every budget waits for good.
- A first answer gives a strength of 12 hours, 1 day, 2 days or 5 days, from `:forgot` to `:easy`, whatever the difficulty. The card needn't have been in a session.
- Adding an unseen card that's already waiting keeps its place. One that was removed and is added again goes to the back.
- An unseen card that's both out of range and already studied is refused for being out of range.
- In a forecast, an introduced card is answered `:good`, and adds nothing to the expected forgetting. From the next day it competes for reviews like any studied card.
