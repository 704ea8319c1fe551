# Rack aware shard placement

An HTTP service that tells storage nodes which shard copies to fetch or drop. SPEC.md describes it.
