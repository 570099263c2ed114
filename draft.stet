// The deck as a forecast changes it, which leaves the learner's own deck alone.

part of flashcast

// Copying a whole deck takes longer than most forecasts, so a draft only does that once it has to
// introduce a card.
internal type Draft { form: Form }

type Form = borrowed(Overlay) | copied(Deck)

// Copies of the two columns that reviews change, which stand in for those of the original.
type Overlay { original: read Deck, strength: List<Strength>, last_review: List<Minute> }
  where strength.size == original.size(), last_review.size == original.size()

fn Draft.of(deck: Deck) -> Draft {
  sheet = deck.memories.sheet()
  overlay = Overlay { original: deck, strength: sheet.strength, last_review: sheet.last_review }
  Draft { form: :borrowed(overlay) }
}

internal fn Draft.prompts(self) -> read Prompts {
  match @form {
    :borrowed(overlay) => overlay.original.prompts
    :copied(deck) => deck.prompts
  }
}

internal fn Draft.line(self) -> read Line {
  match @form {
    :borrowed(overlay) => overlay.original.line
    :copied(deck) => deck.line
  }
}

internal fn Draft.sheet(self) -> Sheet {
  claim result.size() == @prompts().size()

  match @form {
    :borrowed(Overlay { original, strength, last_review }) => Sheet {
      ..original.memories.sheet(),
      strength,
      last_review,
    }
    :copied(deck) => deck.memories.sheet()
  }
}

internal inline fn Draft.edit_reviews(edit self, change: fn(edit [Strength], edit [Minute])) {
  match edit @form {
    :borrowed(overlay) => change(edit overlay.strength, edit overlay.last_review)
    :copied(deck) => deck.memories.edit_reviews(change)
  }
}

// Answers these first showings with `:good`.
internal fn Draft.learn(edit self, introduced: [Review], now: Minute) {
  if @form is :borrowed(overlay) { @form = :copied(overlay.to_deck()) }
  if edit @form is :copied(deck) {
    for showing in introduced { _ = deck.answer_first(showing.prompt, :good, now) }
  }
}

fn Overlay.to_deck(self) -> Deck {
  var deck = copy @original
  deck.memories.edit_reviews((strength, last_review) => {
    strength.copy_from(@strength)
    last_review.copy_from(@last_review)
  })

  deck
}
