// Stores board game positions as short keys, and gives positions that a symmetry connects the same
// key. Describe the game once with `Board.new`. Then keep one move for each position in a Book, or
// count every move in a CountingBook, or call `Board.pack` and `Board.unpack` for the keys alone.

pub module

// Every index and sum in the package has to be proved, including those that are added later.
must only panic explicitly

import ./board
import ./book
import ./counting_book
import ./key
import ./plays
import ./position
import ./shape
import ./symmetry
import ./transform

// Describing a game.
pub type Board = board.Board
pub type Shape = shape.Shape
pub type SquareCount = shape.SquareCount
pub type KindCount = shape.KindCount
pub type PlayerCount = shape.PlayerCount
pub type Symmetry = symmetry.Symmetry

// Positions and moves.
pub type Position = position.Position
pub type Square = position.Square
pub type Kind = position.Kind
pub type Player = position.Player
pub type Move = transform.Move

// What packing returns.
pub type Packed = board.Packed
pub type Key = key.Key
pub type Transform = transform.Transform

// Filing moves under their keys.
pub type Book = book.Book
pub type Entries = book.Entries
pub type Entry = book.Entry

// One `put` in a Book's `history`. It exists only for claims, such as those of an importer.
pub type Filed = book.Filed

// Counting moves under their keys.
pub type CountingBook = counting_book.CountingBook
pub type Play = plays.Play
pub type CountedEntries = counting_book.CountedEntries
pub type CountedEntry = counting_book.CountedEntry

// Failures.
pub type BadSymmetry = symmetry.BadSymmetry
pub type Misfit = shape.Misfit
pub type BadKey = key.BadKey
pub type BadCount = counting_book.BadCount
pub type BadMerge = counting_book.BadMerge
pub type BadBook = counting_book.BadBook
