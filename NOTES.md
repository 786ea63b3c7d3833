# Notes

## Open questions about the spec
- **What's a line?** It's taken to be the line to one telephone. The trunks between switches have room for any number of calls.
- **Which contacts can be swapped?** Any two on the same switch. If any two in the exchange could be, one swap would settle each caller, with hardly a surprise.
- **Should a town outlive the server?** The spec doesn't ask for it, so nothing is saved.

## Rules that must always hold
1. A call goes where the wiring led when it was dialed, whatever is swapped afterward.
2. Every telephone can be reached by exactly one number.
3. A swap redirects every number that shares the path, and no other.
4. No line carries two calls at once.
5. A friendship forms only when one person really offers what the other needs.
6. No amount of bad wiring makes a town impossible to finish.
