// Protects a rapid exchange of single bits against a noisy link.

pub module

import ./transcript

pub type Transcript = transcript.Transcript
