// Short ways to write a network in a test. Node 0 is the outside.
import ./network { Link, Node, Units }

pub fn typed(from: Node, to: Node, units: Units) -> Link { Link { from, to, typed: units } }
pub fn blank(from: Node, to: Node) -> Link { Link { from, to } }
