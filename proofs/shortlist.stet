// Why a card whose ceiling is below the floor can be left out.

part of shortlist

spec fn may_stay_out(card: Memory, span: Span, floor: u32, quickest: u32) -> Bool {
  every now: Minute {
    if span.has(now) { may_leave_out(card, now, span.pool, floor, quickest) }
  }
}

// Each of the deck's cards before `end` is either listed, or rightly left out.
spec fn is_sifted(
  positions: [u32],
  quickest: u32,
  sheet: Sheet,
  end: Size,
  span: Span,
  floor: u32,
) -> Bool {
  end <= sheet.size()
    and is_rising(positions)
    and (every at in positions { at < end })
    and every at in 0..end {
      positions.has(u32(at)) or may_stay_out(sheet.get(at), span, floor, quickest)
    }
}

proof fn low_ceiling_may_be_left_out(
  ceiling: F32,
  card: Memory,
  span: Span,
  floor: u32,
  quickest: u32,
) {
  require ceilings.covers(ceiling, card, span)
  require not 0.0 < ceiling < F32(floor) or quickest <= card.answer_ms

  claim ceiling >= F32(floor) or may_stay_out(card, span, floor, quickest)

  unfold ceilings.covers(ceiling, card, span)
}

proof fn blank_has_no_score(now: Minute, pool: Pool) { claim blank.score_in_pool(now, pool) == 0 }
