# Notes

## Open questions about the spec
- **Is a clear winner chosen automatically?** The spec only rules that out for a near tie. Here no
  pair is ever chosen automatically: a caseworker approves each one.
- **What may a caller learn before consenting?** Here, only that a caseworker has approved a match.
  They see nothing that the other person wrote, and not whether that person has answered.
- **What if a near tie turns up after a pair was approved?** Both candidates go back to the
  caseworker, but the approval stands until the caseworker ends it. Otherwise a stranger could cut
  off two relatives just by filing a search.

## Rules that must always hold
1. I'm only offered someone whom I'm looking for, and who is looking for me.
2. If the match goes only one way, neither of us learns anything, not even that the other called.
3. Nobody is introduced to me unless a caseworker approved the pair.
4. If two people fit about equally well, the caseworker sees both, and neither is chosen for them.
5. No line reaches me or leaves me until we have both said yes, and only I can say yes for me.
6. Once I say no, nothing more passes between us, and that search isn't offered to me again.
7. A search, an answer or a line that the server confirmed isn't lost in a crash.
