// Parses one-line pipelines, such as `[in]split[a][b];[a]blur=2[c];[b][c]mix`, into typed stages
// that are connected and ready to run.

pub module

import ./src/refusal
import ./src/syntax

pub type Place = refusal.Place
pub type Reason = refusal.Reason
pub type Refusal = refusal.Refusal

// Returns an option's value as it has to be written in a chain string. Whatever the value holds,
// it's read back as that one value, and can't add options, labels or stages.
pub fn quote(value: Str) -> Text { syntax.quote(value) }
