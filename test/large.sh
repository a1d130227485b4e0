#!/bin/sh
# Grows a mythology of 1,000 tales from two runs at once, and checks that none is lost or doubled.
set -eu

describe() {
  for n in $(seq 1 200); do echo "wug$n has a long neck, spots, a curly tail and no zorble"; done
}

describe | "$PROGRAM" > first &
other=$!
describe | "$PROGRAM" > second
wait "$other"

echo book | "$PROGRAM" > book
grep -E '^[0-9]+\. How ' book | cut -d ' ' -f 2- > titles
test "$(wc -l < titles)" -eq 1000
test "$(sort -u titles | wc -l)" -eq 1000

describe | "$PROGRAM" > again
echo book | "$PROGRAM" | cmp - book

# One animal moves 300 times, and its homes come in the order of asking.
for n in $(seq 1 301); do echo "the wug lives in cave$n"; done | "$PROGRAM" homes.json > moves
test "$(tr '\n' ' ' < moves | grep -o 'left its home' | wc -l)" -eq 300
echo contents | "$PROGRAM" homes.json | sed -n 's/.*Cave//p' > order
seq 1 301 | cmp - order

# One tail is won 300 times over, and passes from each animal to the next.
{
  echo "wug1 won the fox's tail"
  for n in $(seq 2 300); do echo "wug$n got its tail from wug$((n - 1))"; done
} | "$PROGRAM" tails.json > contests
echo contents | "$PROGRAM" tails.json | sed -n 's/.*How the Wug\([0-9]*\) Won .*/\1/p' > order
seq 1 300 | cmp - order

# A very long line of any kind is read in linear time.
for words in 'not' 'likes to' 'hates to fly and' 'its favourite' 'lives with' 'lives in Peru and' \
  'plays with' 'digs with claws that' 'likes to be' 'likes to paint' 'won' \
  'got wings and' 'got wings from mud that' 'won the pigs wings and' 'lost its ears to the cow' \
  'won its tail from the fox in a race' 'lost its arms and' 'never lost' 'might win and' \
  'did not get' 'lost its tail but not its ears,' 'bites the cats tail on' 'digs with claws and'; do
  { printf 'The wug '; yes "$words" | head -n 20000 | tr '\n' ' '; echo swims; } > line
  timeout 20 "$PROGRAM" long.json < line > reply
done

{ printf 'The zorb got its horns from the '; yes big | head -n 20000 | tr '\n' ' '; echo cow; } > line
timeout 20 "$PROGRAM" long.json < line | grep -q "How the Zorb Won the Cow's Horns"

# Each of 200 cats has its back feet bitten, and that comes before its back paws are won.
for n in $(seq 1 200); do
  echo "the dog$n won the cat$n's back paws"
  echo "the crab$n can bite the cat$n's back feet"
done | "$PROGRAM" bites.json > replies
echo contents | "$PROGRAM" bites.json | sed -n 's/.*How the \(Crab\|Dog\)\([0-9]*\) .*/\2 \1/p' |
  sort -s -n -k 1,1 > order
for n in $(seq 1 200); do printf '%s Crab\n%s Dog\n' "$n" "$n"; done | cmp - order

{ printf 'The snake lost its tail'; yes ', its legs' | head -n 20000 | tr -d '\n'; echo; } > line
timeout 20 "$PROGRAM" long.json < line | grep -q "the Snake's Legs"
