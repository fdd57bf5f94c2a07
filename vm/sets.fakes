// How much memory some sets have taken, for a test of what an analysis costs.
pub fn node_count(sets: Sets) -> Size { sets.nodes.size }
