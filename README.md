# Earning the Cooperative Label

An HTTP service where a cooperative's knitters earn the right to label their own work, technique by
technique. SPEC.md has the brief, and NOTES.md the rules.
