# layer_blend

Blends one rectangle of pixels onto another, in place, for a program in C++. NOTES.md has its rules.
