# Village Van Connections

An HTTP service that books shared rides in a village's one van. SPEC.md says what it's for.
