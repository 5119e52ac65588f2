// The facts that a user states.

// The fact that the value of `from`, followed by `relation`, is the value of `to`.
pub data Edge<Node: Owned, R: Owned> { from: Node, to: Node, relation: R }
