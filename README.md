# cables

Draws distant hanging cables over a rendered background, fading them by their true width so that
they never break into dashes. SPEC.md has the brief, and NOTES.md the rules.
