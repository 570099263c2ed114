// Finds the best cards for an amount of time, without sorting the rest.

must only panic explicitly

part proofs/ranking

import cpu/simd512
import sorted/numbers
import ./hits { find_from }
import ./memory { AnswerMs, max_answer_ms }

// Every score is below this.
pub const score_limit = 1 << 22

// This many answering times add up to less than 2^32.
const run = 1024

// The answering time of the cards whose scores are at least `cutoff`.
simd fn time_from(scores: [u32], answer_ms: [AnswerMs], cutoff: u32) -> Size {
  require answer_ms.size == scores.size, scores.size <= 1 << 33

  claim result <= scores.size * max_answer_ms
  claim (result > 0) == any score in scores { score >= cutoff }

  simd512.enable()
  var total = 0
  for number in 0..scores.size.ceil_div(run) {
    start = number * run
    var part: u32 = 0
    for k in 0..min(run, scores.size - start) {
      part += if scores[start + k] >= cutoff { answer_ms[start + k] } else { 0 }
    }

    total += part
  }

  total
}

simd fn highest_below(scores: [u32], limit: u32) -> u32 {
  claim result <= limit

  simd512.enable()
  var highest: u32 = 0
  for score in scores {
    highest = max(highest, if score < limit { score } else { 0 })
  }

  highest
}

// The cards whose scores are at least `score` take this long.
pub data Cutoff { score: u32, ms: Size }

// Finds a cutoff whose cards take from `least` to `most` milliseconds. They take less if it can't
// go below `floor`, and more if too many of them tie at the cutoff.
pub fn cutoff(scores: [u32], answer_ms: [AnswerMs], floor: u32, least: Size, most: Size) -> Cutoff {
  require answer_ms.size == scores.size, scores.size <= 1 << 33

  claim result.score >= floor and result.ms == time_from(scores, answer_ms, result.score)
  claim result.score == floor or least <= result.ms <= scores.size * max_answer_ms

  var low = Cutoff { score: floor, ms: time_from(scores, answer_ms, floor) }
  var high = Cutoff { score: score_limit, ms: 0 }
  while low.ms > most and Int(low.score) + 1 < high.score {
    decreases high.score - low.score

    gap = Int(high.score - low.score)
    step = if high.score == score_limit {
      // Scores are spread over many sizes, but the best are often near the floor.
      max(Int(low.score) / 4, 1 << 14)
    } else {
      // This supposes that they're spread evenly, but never trusts that too far.
      share = F64(low.ms - least / 2 - most / 2) / F64(low.ms - high.ms)
      (share * F64(gap)).to_int_clamped(gap / 8, gap - gap / 8)
    }

    score = u32(low.score + step.clamp(1, gap - 1))
    tried = Cutoff { score, ms: time_from(scores, answer_ms, score) }
    is_flat = tried.ms == low.ms or tried.ms == high.ms
    if tried.ms >= least { low = tried } else { high = tried }

    // Scores may be bunched in a few large ties, which the search would be slow to close in on.
    if is_flat and low.ms > most {
      next = max(highest_below(scores, high.score), low.score)
      below = Cutoff { score: next, ms: time_from(scores, answer_ms, next) }
      if below.ms >= least { return below }
      high = below
    }
  }

  low
}

// A card's key sorts by falling score, and then by rising position.
pub inline fn position_of(key: u64) -> u32 { u32.wrap(key) }

inline fn key_of(score: u32, at: u32) -> u64 {
  claim result == (u32.max_value() - score) * (1 << 32) + at and position_of(result) == at

  (u64(~score) << 32) | at
}

pub spec fn ranks_before(scores: [u32], a: Size, b: Size) -> Bool {
  a < scores.size
    and b < scores.size
    and (scores[a] > scores[b] or (scores[a] == scores[b] and a < b))
}

// Each key's score is at least `floor`, and any card that ranks before it has an earlier key.
pub spec fn are_best(keys: [u64], scores: [u32], floor: u32) -> Bool {
  every j, key in keys {
    position_of(key) < scores.size
      and scores[position_of(key)] >= floor
      and every at in 0..scores.size {
        if ranks_before(scores, at, position_of(key)) {
          any i in 0..j { position_of(keys[i]) == at }
        }
      }
  }
}

// The same for positions that aren't sorted yet.
spec fn are_top(found: [u32], scores: [u32], floor: u32) -> Bool {
  every listed in found {
    listed < scores.size and scores[listed] >= floor and every at in 0..scores.size {
      if ranks_before(scores, at, listed) {
        any i in 0..found.size { found[i] == at }
      }
    }
  }
}

// Lists the keys of the best cards in order, until they take at least `wanted_ms`. It returns true
// if that's all of those whose scores are at least `floor`.
pub fn list_best(
  edit keys: List<u64>,
  edit found: List<u32>,
  scores: [u32],
  answer_ms: [AnswerMs],
  floor: u32,
  wanted_ms: Size,
) -> Bool {
  require answer_ms.size == scores.size, scores.size <= 1 << 32, wanted_ms <= 1 << 55

  claim are_best(keys, scores, floor)
  claim if keys.is_empty() and wanted_ms > 0 {
    result and every score in scores { score < floor }
  }

  enough = wanted_ms + wanted_ms / 8 + 60_000
  best = cutoff(scores, answer_ms, floor, wanted_ms, enough)

  // Of a crowd that ties at the cutoff, only the first are needed.
  var end = scores.size
  if best.ms > enough {
    var ms = 0
    end = 0
    while end < scores.size and ms < wanted_ms {
      invariant ms == 0 or any at in 0..end { scores[at] >= best.score }

      next = min(end + 256, scores.size)
      ms += time_from(scores[end..next], answer_ms[end..next], best.score)
      end = next
    }
  }

  find_top(edit found, scores, best.score, end)
  sort_keys(edit keys, found, scores)
  best.score == floor and end == scores.size
}

// Finds the scores that are above `lowest`, and those before `end` that equal it.
inline fn find_top(edit found: List<u32>, scores: [u32], lowest: u32, end: Size) {
  require end <= scores.size <= 1 << 32

  claim are_top(found, scores, lowest)
  claim if found.is_empty() {
    every at in 0..end { scores[at] < lowest }
  }

  found.clear()
  find_from(edit found, scores[..end], 0, lowest)
  above = lowest.saturating_add(1)
  find_from(edit found, scores[end..], end, above)
}

inline fn sort_keys(edit keys: List<u64>, found: [u32], scores: [u32]) {
  claim keys.size == found.size
  claim every floor: u32 {
    if are_top(found, scores, floor) { are_best(keys, scores, floor) }
  }

  keys.clear()
  keys.grow_by(found.size, 0)
  for i, at in found {
    score = scores.get(at) else panic("a position that was found is in the list")
    keys[i] = key_of(score, at)
  }

  spec unsorted = keys
  numbers.sort_u64s(edit keys)
  prove every floor: u32 {
    if are_top(found, scores, floor) { are_best(keys, scores, floor) }
  } by {
    sorting_ranks(unsorted, keys, found, scores, floor)
  }
}
