# Utility Bills and Rebills

An HTTP service on Postgres that fits estimated, corrected and reissued utility bills into one history per meter. SPEC.md is the brief, and NOTES.md has the rules.
