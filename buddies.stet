// A buddy allocator whose blocks may split unevenly, by a table that its user supplies. It hands
// out offsets in an arena that it never touches, so a size can count bytes, pages or any other
// unit.
//
// This file only lists what an importer can use. Each type brings its `pub` methods with it.

pub module

must only panic explicitly
must terminate

import ./allocator
import ./ladder
import ./recording
import ./recording/design_error

pub type Ladder = ladder.Ladder
pub type LadderError = ladder.LadderError
pub type Split = ladder.Split

pub type AllocateError = allocator.AllocateError
pub type Allocation = allocator.Allocation
pub type Allocator = allocator.Allocator
pub type ArenaError = allocator.ArenaError
pub type Block = allocator.Block
pub type NotAllocated = allocator.NotAllocated
pub type Usage = allocator.Usage

pub type DesignError = design_error.DesignError
pub type LadderDesign = recording.LadderDesign
pub type MarginOutOfRange = recording.MarginOutOfRange
pub type RecordedStep = recording.RecordedStep
pub type Recording = recording.Recording
pub type RecordingError = recording.RecordingError
pub type SizingError = recording.SizingError
pub type Trial = recording.Trial
