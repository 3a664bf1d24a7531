// Lets simulated cores ask each other to run something, flush something or stand still.

pub module

import ./protocol/flushes
import ./protocol/layer
import ./protocol/spaces
import ./protocol/targets
import ./simulator/machine
import ./simulator/report
import ./simulator/script

pub type Core = targets.Core
pub type CoreCount = targets.CoreCount
pub type Targets = targets.Targets

pub type Flush = flushes.Flush
pub type FlushSet = flushes.FlushSet
pub type Pages = flushes.Pages
pub type Space = flushes.Space
pub type KeptCount = spaces.KeptCount

pub type Layer = layer.Layer
pub type QueueSize = layer.QueueSize
pub type Call = layer.Call
pub type Mode = layer.Mode
pub type Next = layer.Next
pub type Counts = layer.Counts

pub type Ticks = script.Ticks
pub type Step = script.Step
pub type Script = script.Script
pub type Costs = script.Costs
pub type Options = script.Options
pub type BadScript = script.BadScript

pub type Report = report.Report
pub type Timing = report.Timing
pub type Span = report.Span
pub type Phase = report.Phase
pub type StepId = report.StepId

// Runs one script on each core, in simulated time. The same input always gives the same report.
pub fn run(scripts: [Script], options: Options = Options {}) -> Report fails BadScript {
  machine.run(scripts, options)
}
