# Notes

## Open questions
- **Which forgetting curve?** SPEC.md names none. The package uses the power curve `9s / (9s + t)`, where t is the time since the last review and s, the strength, is the time that recall takes to fall to 90%. The constants that change a strength after an answer were chosen by hand, and aren't fitted to real learners.
- **What does "help most" mean?** Here it's the rise in the chance of recalling a card 30 days from now, for each minute of answering. Cards are taken in that order, so a session isn't always the best possible packing of its time. That matters in a very short one, where a 5 s card can shut out a 12 s card that would help nearly twice as much.
- **Should spare time go to cards that aren't due?** By default it doesn't, and the session ends early. An app can ask for them.
- **Should a second `:forgot` in one sitting weaken a card again?** It does: a 10-day card goes to 60 hours, and then to 15. So does an answer that's sent twice, or one that's older than the last but in the same minute. The alternative is to count one lapse a day, which means storing it.
- **Should a card's two directions take turns?** They don't: the higher score wins. If she forgets one direction every day, a slower one that's due can be left out for months, even with time to spare. The alternative is to prefer the direction that has waited longer, which would change rule 5.
- **Should a card whose last review is in the future be hidden?** It is, so one answer with the wrong year keeps a card out of sessions until then, unless the app corrects it with `put`. The alternative is for `plan` to report such cards.

## Rules that must always hold
1. A session never takes longer, by my usual answering times, than the time I said I have.
2. A session never shows me a card twice, in the same direction or in both.
3. My chance of recalling a card never rises while I leave it alone.
4. The SIMD scores are exactly those of the plain fixed-point version.
5. A session starts with the reviews that help most per minute, and leaves out no due card that it had time for, unless it has that card's other direction.
6. Remembering a card never weakens it, and a better answer never leaves it weaker than a worse one would.
7. An answer changes only the card that I answered, and a refused call changes nothing.
8. A session only shows me cards that are in my deck, and counts each at that card's answering time.
9. Putting a card stores it, removing one takes it out, and neither changes any other card.

## Other rules
- Times and strengths are rounded down to a minute. Answering times are rounded up to a millisecond.
- A card whose last review is in the future counts as just reviewed. It refuses answers until then, unless the app corrects it with `put`.
- An answer changes neither the card's difficulty nor its usual answering time. Those are the app's to set.
- No answer takes a strength above 100 years.
- A card that's answered in under a second is scored as if it took a second, but a session charges its real time.
- Of two cards with the same score, the one that's earlier in the deck goes first. Removing a card moves the last one into its place.
- With `:all_cards`, a card that isn't due competes on its score like any other, and is left out if that's 0.
- Each direction counts as a card in `size()` and in a forecast. Answering one direction doesn't change the other, which may be in the very next session.
- There are no unseen cards. An app adds a card once it has been studied, with a strength of its choice.
