// Generates streams of reads, writes and deletions over a changing set of keys, for benchmarks, and
// measures real traces to suggest settings. README.md has examples.

pub module

import ./generate/picker
import ./generate/workload
import ./measure/trace
import ./mix
import ./plan
import ./scatter

// Describing a workload.
pub type Plan = plan.Plan
pub type Phase = plan.Phase
pub type Mix = mix.Mix
pub type Ranking = plan.Ranking
pub type Repeat = plan.Repeat
pub type Drift = plan.Drift
pub type Victims = plan.Victims
pub type Fallback = plan.Fallback
pub type Scatter = scatter.Scatter
pub type InvalidPlan = plan.InvalidPlan
pub type Problem = plan.Problem

// Generating it.
pub type Workload = workload.Workload
pub type Operation = workload.Operation
pub type Kind = mix.Kind
pub type Repeated = picker.Repeated
pub type Tally = workload.Tally

// Measuring a real one.
pub type Trace<K: Key + Copy + Owned> = trace.Trace<K>
