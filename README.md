# Secret Rotation Overlaps

An HTTP service that keeps a credential's old version valid until its clients have moved to the new
one. SPEC.md has the brief, and NOTES.md the rules.
