// Protects a rapid exchange of single bits against a noisy link.
//
// Two devices talk unprotected for a short stretch, and then swap short hashes of the conversation
// so far. If those disagree, they back up to a point that they share and go on from there. At the
// end, they compare long hashes. If the settings have an interval, they do that along the way too.
//
// Write each device's half as a `Conversation`, and wrap it in a `Side`. The package never touches
// the link itself:
//
//     var side = Side.new(:first, conversation, Settings { key, budget: 10_000 })
//     loop {
//       match side.action() {
//         :send => Link.put(side.send())
//         :receive => side.receive(Link.get())
//         :stop => break
//       }
//     }
//     agreement = side.finish()
//
// If a run fails or the link is lost, `start_again` goes on from what the side has confirmed.

pub module

import ./fingerprints
import ./history
import ./outcome
import ./settings
import ./side
import ./transcript

pub trait Conversation = history.Conversation
pub type Side<C: Conversation> = side.Side<C>
pub type Role = fingerprints.Role
pub type Action = side.Action
pub type Settings = settings.Settings
pub type Key = fingerprints.Key
pub type Stretch = settings.Stretch
pub type CheckBits = settings.CheckBits
pub type Interval = settings.Interval
pub type Agreement<C: Conversation> = outcome.Agreement<C>
pub type Confirmed<C: Conversation> = history.Confirmed<C>
pub type Transcript = transcript.Transcript
pub type Cost = outcome.Cost
pub type Failure = outcome.Failure
pub type SameKey = outcome.SameKey

// Runs two sides against each other in memory until both stop, to try out a conversation or its
// settings. `link` is given each bit and its number, from 0, and returns the bit that arrives.
// Once a side has stopped, its bits are sent as `false`.
pub fn connect<A: Conversation, B: Conversation>(
  edit first: Side<A>,
  edit second: Side<B>,
  link: fn(Size, Bool) -> Bool,
) {
  var at: Size = 0
  loop {
    match (first.action(), second.action()) {
      (:send, :receive) => second.receive(link(at, first.send()))
      (:receive, :send) => first.receive(link(at, second.send()))
      (:send, :stop) => _ = link(at, first.send())
      (:stop, :send) => _ = link(at, second.send())
      (:receive, :stop) => first.receive(link(at, false))
      (:stop, :receive) => second.receive(link(at, false))
      (:stop, :stop) => return
      (:send, :send) | (:receive, :receive) =>
        panic("the sides need opposite roles and the same settings")
    }

    at += 1
  }
}
