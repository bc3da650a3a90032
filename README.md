# waitlist
A Stet package that offers freed places to waiting candidates in turn. It's being built: SPEC.md
says what it will do, and NOTES.md lists the rules that it must keep.
