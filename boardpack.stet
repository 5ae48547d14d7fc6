// Stores board game positions as short keys, and gives positions that a symmetry connects the same
// key.

pub module

import ./board
import ./key
import ./position
import ./shape
import ./symmetry
import ./transform

pub type PlayerCount = shape.PlayerCount

pub type KindCount = shape.KindCount

pub type SquareCount = shape.SquareCount

pub type Square = position.Square
pub type Kind = position.Kind
pub type Player = position.Player
pub type Position = position.Position
pub type Shape = shape.Shape
pub type Misfit = shape.Misfit
pub type Key = key.Key
pub type BadKey = key.BadKey
pub type Move = transform.Move
pub type Transform = transform.Transform
pub type Symmetry = symmetry.Symmetry
pub type BadSymmetry = symmetry.BadSymmetry
pub type Board = board.Board
pub type Packed = board.Packed
