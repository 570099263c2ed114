#!/bin/sh
# In a project that has added the package, a program prints the same in each development build.
# Between them, these programs make every call that the package has.
set -e
package=$PWD
scratch=$(mktemp -d)
trap 'rm -rf "$scratch"' EXIT
cd "$scratch"
stet new app tool empty >/dev/null
cd app
stet add "$package" study/flashcast >/dev/null

readme_program() {
  awk -v number="$1" '/^```/ { fences++; next } fences == 2 * number - 1' "$package/README.md"
}

# README.md's programs read the clock, so dates are left out.
run() {
  stet run "$@" >../printed
  sed 's/^[0-9T:.-]*Z: /DAY: /' ../printed >../found
}

compare_builds() {
  run
  mv ../found ../native
  for build in --wasm --js; do
    run "$build"
    diff ../native ../found
  done
}

readme_program 1 >src/main.stet
compare_builds
printf 'card 1 is due again in 19 days\nDAY: 1 due, for 6s\n' | diff - ../native

readme_program 2 >src/main.stet
compare_builds

cat >src/main.stet <<'END'
import study/flashcast { Card, Deck, UnseenCard }

fn main() {
  now = Moment.from_seconds(1_799_020_800)
  card = Card { id: 1, difficulty: 5, strength: 240h, last_review: now - 120h, answer_time: 6s }
  var deck = Deck.new()
  for id in 1..=2 { deck.put(Card { ..card, id }) }
  deck.add_unseen(UnseenCard { id: 3, difficulty: 5, answer_time: 5s, learning_time: 20s })

  session = deck.plan(now, 1m, :all_cards, 1, [card.prompt()])
  Console.print("{session.reviews.map(review => review.prompt.id)} {session.time_left()}")
  Console.print("{deck.estimates(now).score} {deck.plain_estimates(now).score} {card.recall(now)}")
  Console.print("{deck.remove(card.prompt())}")
  Console.print("{deck.size()} {deck.cards()[0].id} {deck.get(card.prompt()) is none}")
}
END
compare_builds
