# Crew Reliefs at Port
An HTTP service that books seafarers' replacements at a ship's port calls. SPEC.md describes it.
