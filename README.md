# Survey plan lodgement uploads

An HTTP service where surveyors lodge a subdivision plan with its lot schedule. SPEC.md has the
brief, and NOTES.md the rules.
