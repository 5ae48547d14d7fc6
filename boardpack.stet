// Stores board game positions as short keys, and gives positions that a symmetry connects the same
// key.

pub module

import ./position

pub type Square = position.Square
pub type Kind = position.Kind
pub type Player = position.Player
pub type Position = position.Position
