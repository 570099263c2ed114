#!/bin/sh
# In the project that README.md's commands create, each of its programs prints what it shows.
# A program also prints the same in each development build. Between them, the three that are
# compared make every call that the package has.
set -e
package=$PWD
scratch=$(mktemp -d)
trap 'rm -rf "$scratch"' EXIT
cd "$scratch"

# Prints the block that has this number among those of this language.
readme_block() {
  awk -v fence="\`\`\`$1" -v number="$2" \
    '/^```/ { is_wanted = $0 == fence && ++seen == number; next } is_wanted' "$package/README.md"
}

eval "$(readme_block sh 1 | sed 's|PATH/TO/flashcast|"$package"|')" >/dev/null

count=$(grep -c '^```stet' "$package/README.md")
for number in $(seq "$count"); do
  readme_block stet "$number" >src/main.stet
  stet run >../printed
  readme_block text "$number" | diff - ../printed
done

compare_builds() {
  stet run >../native
  for build in --wasm --js; do
    stet run "$build" >../found
    diff ../native ../found
  done
}

readme_block stet 1 >src/main.stet
compare_builds

# README.md only has room for the last days of this forecast, but all are compared.
readme_block stet 2 | sed 's/\.last_items(2)//' >src/main.stet
compare_builds

cat >src/main.stet <<'END'
import study/flashcast { Card, Deck, UnseenCard }

fn main() {
  now = Moment.from_seconds(1_799_020_800)
  card = Card { id: 1, difficulty: 5, strength: 240h, last_review: now - 120h, answer_time: 6s }
  var deck = Deck.new()
  for id in 1..=2 { deck.put(Card { ..card, id }) }
  deck.add_unseen(UnseenCard { id: 3, difficulty: 5, answer_time: 5s, learning_time: 20s })

  session = deck.plan(now, 1m, :all_cards, 1, [card.prompt()])
  Console.print("{session.reviews.map(review => review.prompt.id)} {session.time_left()}")
  Console.print("{deck.estimates(now).score} {deck.plain_estimates(now).score} {card.recall(now)}")
  Console.print("{deck.remove(card.prompt())}")
  Console.print("{deck.size()} {deck.cards()[0].id} {deck.get(card.prompt()) is none}")
}
END
compare_builds
