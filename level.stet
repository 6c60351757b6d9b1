// Keeps matching passages of two or more columns level, by inserting space for print or by mapping
// scroll positions for screens.

pub module

import ./core/input

pub type Length = input.Length
pub type Weight = input.Weight
pub type Block = input.Block
pub type Link = input.Link
pub type Problem = input.Problem
