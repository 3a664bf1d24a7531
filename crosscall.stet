// Lets simulated cores ask each other to run something, flush something or stand still.

pub module

import ./protocol/flushes
import ./protocol/layer
import ./protocol/targets

pub type QueueSize = layer.QueueSize

pub type CoreCount = targets.CoreCount

pub type Core = targets.Core
pub type Targets = targets.Targets

pub type Flush = flushes.Flush
pub type FlushSet = flushes.FlushSet
pub type Pages = flushes.Pages

pub type Layer = layer.Layer
pub type Call = layer.Call
pub type Mode = layer.Mode
pub type Next = layer.Next
pub type Counts = layer.Counts
