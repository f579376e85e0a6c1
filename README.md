# recoat

A library for C that compiles paint data sheets into curing rules, and finds the hours when another
coat may go on. SPEC.md has the brief, and NOTES.md has the rules.
