// Protects a rapid exchange of single bits against a noisy link.

pub module

import ./history
import ./transcript

pub trait Conversation = history.Conversation
pub type Transcript = transcript.Transcript
