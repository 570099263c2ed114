// Estimates the chance of recalling every flashcard, and fills a study session with the reviews
// that should help most.

pub module

import ./card
import ./memory

pub type Answer = memory.Answer
pub type Card = card.Card
pub type Direction = card.Direction
pub type Problem = card.Problem
pub type Prompt = card.Prompt

// A chance, from 0 to `certain`.
pub type Chance = memory.Chance
pub const certain = memory.certain
