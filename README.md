# flashcast
A package that estimates the chance of recalling every flashcard today, and fills a limited study session with the reviews that should help most.
