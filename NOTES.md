# Notes

## Rules that must always hold
1. Neither a session nor a day of a forecast takes longer than the time I said I have. A studied card counts at its answering time, and an unseen one at its learning time.
2. Neither shows me a card twice, in the same direction or in both, counting first showings too.
3. Neither introduces more unseen cards than my limit. A negative limit counts as 0, and no limit crashes my app.
4. Every card in my session is in my deck, and I can answer it at the time that the session was planned for.
5. My starred reviews come before everything else, in the order that I gave. Starring a card changes nothing in my deck.
6. The other reviews are those that help most per minute, and are the same as with no unseen cards. The one exception is that practice never costs me a first showing: if my ordinary session has one, my practice session has all its cards, and extra reviews follow the due ones in the time that's left.
7. A session leaves out no due card that it still had time for, unless it has that card's other direction. Unseen cards never cost me a starred review, or leave a due card unreviewed in both directions, and I get none while I'm behind.
8. My chance of recalling a card never rises while I leave it alone.
9. The SIMD scores are exactly those of the plain fixed-point version.
10. Remembering a card never weakens it, and a better answer never leaves it weaker than a worse one would.
11. Putting a card stores it, and removing one takes it out. Neither those nor an answer changes any other card, and a refused call changes nothing.
12. A card is either unseen or studied, never both, and adding an unseen card never wipes out my progress.
13. Unseen cards wait in the order that they were added. However one leaves the line, the rest keep their order.

## Other rules
- A card's two directions don't take turns. Unless one is starred, the higher score wins, even if that leaves the other out for months.
- Each direction counts as a card in `size()`, in a forecast and against the limit on unseen cards. Once one is answered, the other may be in the very next session.
- A card whose last review is in the future is estimated as just reviewed.
- A card that's answered in under a second is scored as if it took a second, but a session charges its real time.
- An unseen card can be answered without having been in a session.
- An unseen card that's both out of range and already studied is refused for being out of range.
- In a forecast, an introduced card adds nothing to the expected forgetting. From the next day it competes for reviews like any studied card.
