// Chooses what goes between adjacent items, from rules about their kinds and nesting.

pub module

import ./core/contest
import ./core/meetings
import ./core/rules
import ./core/tree

pub trait Content = tree.Content
pub type Node<Kind: Owned, Value: Owned> = tree.Node<Kind, Value>

pub type Rule<Kind: Owned, Separator: Owned> = rules.Rule<Kind, Separator>
pub type Place<Kind: Owned> = rules.Place<Kind>
pub type Reach = rules.Reach
pub type Request<Kind: Owned, Separator: Owned> = rules.Request<Kind, Separator>

pub type Entry<Separator: Owned> = meetings.Entry<Separator>
pub type Contradiction<Separator: Owned> = meetings.Contradiction<Separator>
pub type Step<Separator: Owned> = contest.Step<Separator>
