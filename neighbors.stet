// Chooses what goes between adjacent items, from rules about their kinds and nesting.

pub module

import ./core/tree

pub trait Content = tree.Content
pub type Node<Kind: Owned, Value: Owned> = tree.Node<Kind, Value>
